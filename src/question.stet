// Reads what the user types: a name, and perhaps a type after it.
import ./fields { BadField, bad }
import ./names { Name }
import ./records { Kind }

pub data Question { name: Name, kind: Kind }

pub fn parse(typed: Str, usual_kind: Kind) -> Question {
  // Zones hold such a name in Punycode, so looking up its bytes would wrongly find it missing.
  if not typed.is_ascii() {
    fail BadField { message: "write an international name in its xn-- form" }
  }

  words = typed.words().list()
  kind = match words {
    [_] => usual_kind
    [_, word] => records.parse_kind(word) else fail bad(word, "isn't a type of record")
    else => fail BadField { message: "type a name, and perhaps a type after it" }
  }

  name = names.parse(words[0]) catch e { fail bad(words[0], "isn't a name: {e.message}") }
  Question { name, kind }
}

expect parse(" WWW.test ", records.ns)
  == Question { name: names.parse("www.test."), kind: records.ns }

expect parse("test aaaa", records.ns).kind == records.aaaa
expect parse(each("", "a..b", "a b", "a A A", "bücher.test"), records.a) fails BadField { .. }
