import ./helpers { assignments_of }

expect Assignment.read("2:40,10,11") == Assignment { computer: 2, maps: [40, 10, 11] }

test "an assignment prints as it was written" {
  text = each("0:0", "2:40,10,11")
  expect "{assignments_of([text])[0]}" == text
}

test "anything but a computer, a colon and maps with commas between them is refused" {
  text = each("", "2", "2:", ":1", "2:1,", "2:,1", "2:1,,3", "2:1:3", "1,2:3", "2@1", "all:1")
  expect Assignment.read(text) is none
}

test "a number in an assignment is only digits" {
  word = each("-1", "+1", " 1", "1 ", "1-3", "1.0", "x", "99999999999999999999")
  expect Assignment.read(each("{word}:0", "0:{word}", "0:2,{word}")) is none
}

test "the assigned maps keep the order in which they were written" {
  assigned = by_map(assignments_of(["1:7,2", "0:5", "1:0"]))
  expect assigned.keys() == [7, 2, 5, 0] and assigned.values() == [1, 1, 0, 1]
}

expect repeated_map(assignments_of(["1:1,2", "2:3", "1:0"])) is none
expect repeated_map(assignments_of(["1:4,2,4"])) == 4
expect repeated_map(assignments_of(["1:4,2", "1:2"])) == 2
expect repeated_map(assignments_of(["1:4,2", "2:3", "0:0,4"])) == 4
