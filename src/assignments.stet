// The maps that the user wants rendered early, and by a particular computer.
import ./notation { read_number }
import ./ordering { ComputerId, MapId }

pub data Assignment { computer: ComputerId, maps: List<MapId> }

// Returns the computer that each map is assigned to, in the order that the maps were written.
pub fn by_map(assignments: [Assignment]) -> Map<MapId, ComputerId> {
  claim every map, computer in result {
    any assignment in assignments { assignment.computer == computer and assignment.maps.has(map) }
  }

  claim every assignment in assignments {
    every map in assignment.maps { result.has(map) }
  }

  var assigned = Map<MapId, ComputerId>()
  for assignment in assignments {
    for map in assignment.maps { assigned[map] = assignment.computer }
  }

  assigned
}

// Returns a map that's assigned twice, whether or not to the same computer.
pub fn repeated_map(assignments: [Assignment]) -> MapId? {
  claim (result is none) == has_no_repeats(assignments)

  var seen = Set<MapId>()
  maps = assignments.flat_map(assignment => assignment.maps)
  for map in maps {
    if not seen.add(map) { return map }
  }

  none
}

pub spec fn has_no_repeats(assignments: [Assignment]) -> Bool {
  assignments.flat_map(assignment => assignment.maps).all_distinct(map => map)
}

// The notation of the command line, as in 2:10,11,40.

pub Assignment is Shown {
  fn text(self) -> Text { "{@computer}:{@maps.map(map => "{map}").join(",")}" }
}

pub fn Assignment.read(text: Str) -> Assignment? {
  (computer, some(words)) = text.cut(':') else return none
  var maps = List<MapId>()
  for word in words.split(',') { maps.push(try read_number(word)) }
  Assignment { computer: try read_number(computer), maps }
}
