// Helpers for tests of large rules, about an inverter with many strings of panels.

pub const string_count = 24

// Writes a pattern out for each string, with the string's number in place of #.
pub fn for_each_string(pattern: Str, count: Size = string_count) -> List<Text> {
  List.filled_by(count, n => pattern.replace("#", "{n}"))
}
