expect parse("www.Example.COM").labels == ["com", "example", "www"]
expect "{parse("www.example.com.")} {parse(".")}" == "www.example.com. ."

test "only a name with no last dot gets the origin" {
  origin = parse("example.com")
  expect parse_with("www", () => origin) == parse("www.example.com")
  expect parse_with("www.", () => origin) == parse("www")
  expect parse_with(`www\.`, () => origin) == parse(`www\046.example.com`)
  expect parse_with("@", () => origin) == origin
}

test "every spelling of a name is the same name" {
  expect parse(`\087w\W.com`) == parse("www.com")
  expect parse(`a\.b.com`).labels == ["com", `a\046b`]
  expect parse(`\042.com`).is_wildcard()
}

test "a malformed name is refused" {
  expect parse(each("", "..", ".com", "a..com")) fails :empty_label
  expect parse(each(`a\`, `a\25`, `a\256`, `a\1x1`)) fails :bad_escape
}

test "the limits count bytes, and not the characters that spell them" {
  longest = each("a", `\000`).repeat(63)
  expect parse(longest).depth() == 1
  expect parse("{longest}a") fails :long_label

  three = "{longest}.".repeat(3)
  expect parse("{three}{"b".repeat(61)}").depth() == 4
  expect parse("{three}{"b".repeat(62)}") fails :long_name
}

test "a name is decoded only if it's whole, and within the limits" {
  expect decode("\x03WwW\x01.\0") == parse(`www.\046`) and decode("\0") == root()
  expect decode(each("", "\x01a", "\x02a\0", "\0\0", "\x40{"a".repeat(64)}\0")) is none

  three = "\x3f{"a".repeat(63)}".repeat(3)
  expect decode("{three}\x3d{"b".repeat(61)}\0")?.depth() == 4
  expect decode("{three}\x3e{"b".repeat(62)}\0") is none
}

test "a name is within another only by whole labels" {
  expect parse("www.example.com").is_within(parse(each("www.example.com", "example.com", ".")))
  expect not parse(each("badexample.com", "com")).is_within(parse("example.com"))
}

test "moving a name keeps its lower labels, if they fit" {
  expect parse("a.b.old.com").moved(parse("old.com"), parse("new")) == parse("a.b.new")
  expect parse("a.old").moved(parse("old"), parse("x.".repeat(127))) is none
}

test "a name that's printed reads back the same" (written: List<u8>) {
  name = parse(written) catch _ { return }
  expect parse("{name}") == name
}

test "a name that's packed unpacks the same" (written: List<u8>) {
  for name in [root(), parse(`a\.b.c`), parse(written) catch _ { root() }] {
    expect name.packed().unpacked() == name
  }
}
