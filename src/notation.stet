// What the notations for faults and for assignments have in common.

// Reads a computer, a map or a tick. It's only digits, with no sign or spaces.
pub fn read_number(text: Str) -> Size? { Size.of(try text.parse_digits(10)) }
