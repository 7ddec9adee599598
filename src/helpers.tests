// What the tests share, for writing out or drawing their faults, assignments and scenarios.
import ./assignments { Assignment }
import ./faults { Crash, Faults, Span, Split }
import ./network { Links }
import ./office { Scenario }

// Reads faults in the notation of the command line.
pub fn faults_of(crashes: [Str] = [], splits: [Str] = []) -> Faults {
  Faults {
    crashes: crashes.map(text => Crash.read(text) else panic("not a crash")),
    splits: splits.map(text => Split.read(text) else panic("not a split")),
  }
}

pub fn assignments_of(texts: [Str]) -> List<Assignment> {
  texts.map(text => Assignment.read(text) else panic("not an assignment"))
}

pub type FewMaps = Int where 0 <= it <= 70
pub type FewComputers = Int where 1 <= it <= 6
pub type SmallOffice = Int where 1 <= it <= 12  // For tests that are cheap enough to draw more.

// An assignment, in a form that fits a job and an office of any size.
pub data Wish { computer: u8, maps: List<u8> }

// Leaves out a map that's assigned already, since the command refuses that.
pub fn assignments_from(wishes: [Wish], maps: Size, computers: Size) -> List<Assignment> {
  if maps == 0 { return [] }
  var assignments = List<Assignment>(), seen = Set<Size>()
  for wish in wishes {
    var assignment = Assignment { computer: wish.computer % computers, maps: [] }
    for map in wish.maps {
      if seen.add(map % maps) { assignment.maps.push(map % maps) }
    }

    if not assignment.maps.is_empty() { assignments.push(assignment) }
  }

  assignments
}

// A crash or a split, in a form that fits an office of any size.
pub data Mishap { kind: MishapKind, from: u8, length: u8? }
pub type MishapKind = crash(computer: u8) | split(side_bits: u8) | all_alone

pub fn faults_from(mishaps: [Mishap], computers: Size) -> Faults {
  var faults = Faults {}
  for mishap in mishaps {
    span = Span {
      from: mishap.from,
      until: mishap.length.map(length => Size(Int(mishap.from) + 1 + length)),
    }

    match mishap.kind {
      :crash(computer) => faults.crashes.push(Crash { computer: computer % computers, span })
      :split(bits) => {
        side = List.filled_by(computers, id => Size(id)).filter(id => (Int(bits) >> id) % 2 == 1)
        faults.splits.push(Split { sides: :groups([side]), span })
      }
      :all_alone => faults.splits.push(Split { sides: :all_alone, span })
    }
  }

  faults
}

// Gives an end to each split that has none, since such a split is refused if there's a drive.
fn healed(mishaps: [Mishap]) -> List<Mishap> {
  mishaps.map(mishap => {
    if mishap.kind is :crash(_) {
      mishap
    } else {
      Mishap { ..mishap, length: mishap.length else 255 }
    }
  })
}

// A drawn `Links` often has a delay so long that nothing arrives, so a test may draw this too.
pub type ShortDelay = Int where 1 <= it <= 12

// What every drawn scenario has. Stet gives each test the same amount of work, so plain runs,
// drives and assignments have tests of their own. Merging those would try each less often.
pub data Sketch {
  maps: FewMaps,
  computers: FewComputers,
  mishaps: List<Mishap>,
  links: Links,
  seed: Int,
}

// Returns a scenario that the command would accept. A `delay` takes the place of the sketch's own.
pub fn Sketch.scenario(
  self,
  drive: u8? = none,
  wishes: [Wish] = [],
  delay: ShortDelay? = none,
) -> Scenario {
  Scenario {
    maps: @maps,
    computers: @computers,
    faults: faults_from(if drive is none { @mishaps } else { healed(@mishaps) }, @computers),
    links: Links { ..@links, max_delay: delay else @links.max_delay },
    seed: @seed,
    drive: drive.map(who => Size(who % @computers)),
    assignments: assignments_from(wishes, @maps, @computers),
  }
}
