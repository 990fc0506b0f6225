// Returns each entry's line, a > if it's indented, and its words with bars between them.
fn outline(text: Str) -> List<Text> {
  var reader = Reader.new(text), found = List<Text>()
  while reader.next_entry() is some(entry) {
    words = entry.words.map(word => word.utf8_lossy()).join("|")
    found.push("{entry.line}{if entry.is_indented { ">" } else { " " }}{words}")
  }

  found
}

test "comments and blank lines are skipped" {
  expect outline("; top\n\nwww A 1;note\r\n  \n\tMX  2") == ["3 www|A|1", "5>MX|2"]
  expect outline("\u{feff}a") == ["1 a"]
  expect outline("").is_empty()
}

test "a carriage return may only come at the end of a line" {
  expect outline("a\r\r\nb ; note\r\nc\r") == ["1 a", "2 b", "3 c"]
  expect outline(each("a\nb\rc", "a\n; b\r c", "a (\nb\r\rc )")) fails Mistake { line: 2, .. }
}

test "parentheses join lines" {
  expect outline("@ SOA (1 ; serial )\n 2\n)\nwww A") == ["1 @|SOA|1|2", "4 www|A"]
}

test "quotes and backslashes protect what would end a word" {
  expect outline(`a "b; (\" c" d\ e key="f g"`) == [`1 a|"b; (\" c"|d\ e|key="f g"`]
}

test "what's left open is reported with its line" {
  expect outline("a\nb (\nc\n") fails Mistake { line: 2, message: "a ( is never closed" }
  expect outline("a\nb )") fails Mistake { line: 2, message: "a ) has no ( before it" }
  expect outline("a \"b\nc\"") fails Mistake { line: 1, message: "a quote is never closed" }
  expect outline(each("a\\", "a\\\nb")) fails Mistake { line: 1, .. }
}
