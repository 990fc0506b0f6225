// Returns each statement's line and parts, with a block's statements in angle brackets.
fn outline(tokens: [Token]) -> Text {
  var lines = List<Text>()
  for statement in split(tokens) {
    var line = "{statement.line}"
    for part in statement.parts {
      line.add(match part {
        :word(text) => " {text}"
        :quoted(text) => " '{text}'"
        :block(inner) => " <{outline(inner)}>"
      })
    }

    lines.push(line)
  }

  lines.join(", ")
}

fn read(text: Str) -> Text { outline(tokens_of(text)) }

test "statements nest, and may have words after a block" {
  expect read("a\"b\"\{c;\r\n!\{10/8;};\{};}d;\n\ne;") == "1 a 'b' <1 c, 2 ! <2 10/8>, 2 <>> d, 4 e"
  expect read(each("", " \n", "\u{feff}")) == ""
}

test "comments are skipped, even right after a word" {
  expect read("a# \" \{\nb// /*\nc/*/ # ;\n/* */d;e;#") == "1 a b c d, 4 e"
}

test "quotes protect anything, over any number of lines" {
  expect read("a \"//#/*\{;\n\"; b;") == "1 a '//#/*\{;\n', 2 b"
  expect read(`a "b\"\.\\" "";`) == `1 a 'b"\.\\' ''`
}

test "what doesn't add up is reported with its line" {
  (text, message) = each(
    ("b \{\nc \{ d; };", "a \{ is never closed"),
    ("};", "a } has no \{ before it"),
    ("b \"c;\n", "a quote is never closed"),
    ("b \"c\\", "a quote is never closed"),
    ("/* b;\n*", "a /* is never closed"),
    ("b \{ c\n};", "a ; is missing"),
    ("b \{ c; }\n", "a ; is missing"),
    (";", "a ; has nothing before it"),
  )

  expect tokens_of("a;\n{text}") fails Mistake { line: 2, message: said } and said == message
}

test "a block may be of any depth" {
  text = "a {"\{".repeat(200_000)}{"};".repeat(200_000)} b;"
  expect split(tokens_of(text)).size == 2
}
