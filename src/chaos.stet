// Makes up crashes and splits from the seed, for a user who doesn't want to write them out.
import random
import ./faults { Crash, Span, Split, Tick }
import ./office { Scenario }
import ./ordering { ComputerId }
import ./seeds
import ./tally { Tally }

// Each fault begins within `horizon` ticks of the start, and lasts for up to as many.
data Chaos { computers: Size, horizon: Tick, seed: Int } where computers >= 1 and horizon >= 1

// Adds this many random crashes and splits. They're spread over the time that the job takes when
// nothing goes wrong, so asking for any costs one more run of the office: the healthy run.
pub fn with_random_faults(take scenario: Scenario, crashes: Size, splits: Size) -> Scenario {
  spec written = (old scenario).faults

  // Only the faults change. Those that were written come first, and then as many as were asked for.
  claim identical(result, Scenario { ..old scenario, faults: result.faults })
  claim written.crashes.is_prefix_of(result.faults.crashes)
    and written.splits.is_prefix_of(result.faults.splits)
    and result.faults.crashes.size == written.crashes.size + crashes
    and result.faults.splits.size == written.splits.size + splits

  // Every random split ends, so none keeps a computer from the drive forever.
  claim every at, split in result.faults.splits {
    at < written.splits.size or split.span.until is not none
  }

  if crashes == 0 and splits == 0 { return scenario }
  horizon = healthy_ticks(scenario.maps, scenario.computers, scenario.seed)
  chaos = Chaos { computers: scenario.computers, horizon, seed: scenario.seed }
  scenario.faults.crashes += chaos.crashes(crashes)
  scenario.faults.splits += chaos.splits(splits)
  scenario
}

// Returns the "done at" of `same` when nothing goes wrong, or 1 if there are no maps. It takes a
// whole run, since no formula gives how long free computers wait for busy ones.
pub fn healthy_ticks(maps: Size, computers: Size, seed: Int) -> Int {
  if maps == 0 { return 1 }
  Tally.of(office.run(Scenario { maps, computers, seed }, :same)).last_save
    else panic("a healthy office saves its maps")
}

// About half of the crashes are for good.
fn Chaos.crashes(self, count: Size) -> List<Crash> {
  var rng = seeds.generator(@seed, :crashes)
  List.filled_by(count, _ => {
    span = @span(edit rng)
    computer = rng.below(@computers)
    Crash { computer, span: if rng.chance(0.5) { span } else { Span { ..span, until: none } } }
  })
}

// Each split deals the computers into two or more groups, if there are that many, and heals.
fn Chaos.splits(self, count: Size) -> List<Split> {
  var rng = seeds.generator(@seed, :splits)
  List.filled_by(count, _ => Split { sides: :groups(@groups(edit rng)), span: @span(edit rng) })
}

fn Chaos.span(self, edit rng: random.Rng) -> Span {
  from = rng.below(@horizon)
  Span { from, until: from + rng.between(1, @horizon) }
}

fn Chaos.groups(self, edit rng: random.Rng) -> List<List<ComputerId>> {
  var computers: List<ComputerId> = List.filled_by(@computers, id => id)
  rng.shuffle(edit computers)
  var groups = List.filled(rng.between(min(2, @computers), @computers), List<ComputerId>())
  for at, computer in computers {
    group = if at < groups.size { at } else { rng.below(groups.size) }  // No group is left empty.
    groups[group].push(computer)
  }

  groups.map(group => group.sorted()).sorted()
}
