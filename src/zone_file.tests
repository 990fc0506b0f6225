import ./helpers { head, refusal_of }
import ./model
import ./records
import ./scribe

fn full_listing(text: Str) -> List<Text> {
  var lines = List<Text>()
  for owner, held in parse("any", text).zone.nodes {
    for record in held {
      ttl = if record.ttl is some(seconds) { "{seconds}" } else { "-" }
      lines.push("{owner} {ttl} {record.kind().mnemonic()} {record.value()}")
    }
  }

  lines
}

// Lists every record but the SOA.
pub fn listing(text: Str) -> List<Text> {
  full_listing(text).filter(line => not line.contains(" SOA "))
}

test "an entry inherits its owner, origin and TTL" {
  text = """
    $ORIGIN Example.
    @ NS ns
    @ 60 IN SOA ns admin ( 1 ; serial
       2 3 4 5 )
    ns A 192.0.2.1
    $TTL 1h
       IN 5 AAAA 2001:db8::1
    $origin lab
    * txt "a;b"
    www.example. CNAME @
    """

  expect listing(text) == [
    "example. - NS ns.example.",
    "ns.example. 60 A 192.0.2.1",
    "ns.example. 5 AAAA 2001:db8::1",
    `*.lab.example. 3600 TXT "a;b"`,
    "www.example. 3600 CNAME lab.example.",
  ]
}

test "with no $ORIGIN, the SOA's name is the origin, or else the file's is" {
  expect listing("a.test. SOA ns admin 1 2 3 4 5\nwww NS ns") == ["www.a.test. - NS ns.a.test."]

  bare = "@ SOA ns admin 1 2 3 4 5"
  read = parse(each("a.test", "a.test.zone", "db.a.test", "a.test.db", "a.test.txt"), bare)
  expect "{read.zone.apex}" == "a.test."
  expect read.remarks == ["It has no $ORIGIN, so a.test. was taken from the file's name."]
  expect parse("root.zone", bare).zone.apex == names.root()
  expect parse("a..b", bare) fails Mistake { line: 1, message: "this needs an $ORIGIN above it" }
}

test "the SOA's name is the origin of the records above it too" {
  soa = each("a.test. SOA ns admin 1 2 3 4 5", "$ORIGIN test.\na SOA ns admin 1 2 3 4 5")
  read = parse("export.txt", "www NS ns\n{soa}")
  expect read.zone.servers_at(names.parse("www.a.test")) == [names.parse("ns.a.test")]
  expect read.remarks.is_empty()
}

test "a name that could be meant either way is refused, if the SOA's name has no last dot" {
  text = "{helpers.export}\nftp.example.com 60 IN A 192.0.2.4"
  expect parse("example.com.txt", text) fails Mistake { line: 4, .. }

  read = parse("example.com.txt", text.replace("example.com 3600", "example.com. 3600"))
  expect read.remarks.is_empty() and read.zone.has(names.parse("ftp.example.com.example.com"))
}

test "the SOA's name is completed if it's @ or has an $ORIGIN above it" {
  below = parse("any", "$ORIGIN org.\nexample SOA . . 1 2 3 4 5")
  expect "{below.zone.apex}" == "example.org." and below.remarks.is_empty()

  bare = parse("example.net.zone", "@ SOA . . 1 2 3 4 5")
  expect "{bare.zone.apex}" == "example.net."
  expect bare.remarks == ["It has no $ORIGIN, so example.net. was taken from the file's name."]
}

test "a repeated record counts once, as the SOA does at the end of a transfer" {
  text = "{head}a CNAME b\nA 9 CNAME B\n{head}"
  expect listing(text) == ["a.a.test. 60 CNAME b.a.test."]
  expect parse("any", text).record_count == 2
}

test "records that differ only in a byte that isn't UTF-8 are both kept" {
  latin_1 = concat([head, "a TXT caf", [0xe9], "\na TXT caf", [0xe8], "\n"])
  kept = parse("any", latin_1).zone.records_at(names.parse("a.a.test"))
  expect kept.map(record => record.value()) == [`caf\233`, `caf\232`]
}

test "a record outside the zone is ignored, with a remark" {
  text = "{head}www.other. A 192.0.2.1"
  expect listing(text).is_empty()
  expect parse("any", text).remarks
    == ["Line 3 is ignored, because www.other. is outside the zone."]
}

test "a signed zone may sign its aliases, and its hashes aren't names" {
  text = "{head}a CNAME b\na RRSIG CNAME 13\na NSEC b\nx NSEC3 1 0 0 -\nx RRSIG NSEC3 13"
  expect listing(text).size == 3 and listing(text).all(line => line.starts_with("a.a.test."))
}

test "one bad line refuses the whole file" {
  line = each(
    "www CNAM a",
    "www 60 IN",
    "www 60 60 A 192.0.2.1",
    "www CH A 192.0.2.1",
    "www 0 ANY A 192.0.2.1",
    "www 0 IN TSIG hmac-md5. 1 300 0",
    "www A 192.0.2",
    "a..b A 192.0.2.1",
    "www CNAME \"a\"",
    "$INCLUDE other",
    " $GENERATE 1-9 h$ A 192.0.2.$",
    "$TTL",
    " $ORIGIN lab",
    "@ SOA ns1.example.com. h.example.com. 2 2 3 4 5",
    "sub SOA ns1.example.com. h.example.com. 1 2 3 4 5",
    "other. SOA ns1.example.com. h.example.com. 1 2 3 4 5",
    "@ CNAME a",
    "mail CNAME a",
    "* NS ns",
  )

  expect parse("any", "{head}{line}\nmail A 192.0.2.1") fails Mistake { line: 3, .. }
}

const with_www = "$ORIGIN a.\n@ SOA . . 1 2 3 4 5\nwww A 192.0.2.3\n"

test "a stray blank can't hide a host that's named like a type" {
  line = each("key A 192.0.2.1", "cert 300 IN CNAME www", "loc AAAA 2001:db8::1")
  expect parse("any", "{with_www} {line}") fails Mistake { line: 4, message }
    and message.contains("stray blank")
}

// Types whose data is checked, but can hold a host's record as a name or two. README.md gives this
// limit.
const ambiguous_types: List<Str> = ["RP", "MINFO", "NSEC", "PX", "SVCB", "HTTPS"]

test "a stray blank refuses a host's record, whichever type the host is named like" {
  terms = each("", "300", "IN", "1h in", "CLASS1 60")
  record = each("A 192.0.2.1", "aaaa 2001:db8::1", "CNAME www", "TYPE5 ( @\n)", "cname b.")
  for number in 1..=300 {
    host = records.Kind(u16(number)).mnemonic()
    line = "{host.lower_ascii()} {terms} {record}"
    expect parse("any", "{with_www}{line}").zone.has(names.parse("{host}.a"))
    if ambiguous_types.has(host) { continue }

    expect refusal_of("{with_www}\t{line}")?.line == 4
  }
}

test "other data is kept as it's written, with its own TTL" {
  kind = each("TXT", "KEY", "TYPE65280")
  (terms, data) = each(
    ("", "A 192.0.2"),
    ("", "A ::1"),
    ("", "A 192.0.2.1 too"),
    ("", `"A" 192.0.2.1`),
    ("", `CNAME "www"`),
    ("", "CNAME a..b"),
    ("", "5 6 A 192.0.2.1"),
    ("", "5x A 192.0.2.1"),
    ("", "CH A 192.0.2.1"),
    ("", "5 NS www"),
    ("", "5 IN"),
    ("", "MX 10 www"),
    ("IN", "A 192.0.2.1"),
    ("60", "CNAME www"),
  )

  expect listing("{with_www}b 60 A 192.0.2.4\n {terms} {kind} {data}\nc A 192.0.2.5")[2..]
    == ["b.a. 60 {kind} {data}", "c.a. 60 A 192.0.2.5"]
}

test "a line that isn't indented, or whose type's data is checked, is never taken for a host" {
  line = each("www TXT A 192.0.2.1", "txt TXT CNAME www", " NSEC cname A", " RP cname txt")
  expect parse("any", "{with_www}{line}").record_count == 3
}

test "indented data that only resembles a host still loads" {
  indented = [
    "IN A 192.0.2.4",
    `TXT "A" "192.0.2.1"`,
    "TXT a note",
    "KEY 256 3 8 AwEAAQ==",
    "RRSIG A 8 2 60 2027 2026 1 a. AA==",
  ]

  read = parse("any", "{with_www} {indented.join("\n ")}\nkey A 192.0.2.1")
  www = names.parse("www.a")
  expect read.record_count == 8
  expect read.zone.records_of(www, each(records.a, records.txt)).size == 2
  expect read.zone.records_at(names.parse("key.a")).map(record => record.value()) == ["192.0.2.1"]
}

test "a lone carriage return can't hide the record after it" {
  text = "{head}a {each("TXT hello", "A 192.0.2.1 ; note")}\rwww A 192.0.2.2\n"
  expect parse("any", text) fails Mistake { line: 3, .. }
}

test "a name can have only one alias" {
  text = "{head}a {each("CNAME", "DNAME")} b\na {each("CNAME", "DNAME")} c"
  expect parse("any", text) fails Mistake { line: 4, .. }
}

test "a file that isn't a zone is refused" {
  expect parse("any", each("", "www. A 192.0.2.1", "  SOA a. b. 1 2 3 4 5")) fails Mistake {
    line: 1,
    ..,
  }
}

test "however a zone is written, it reads back with just its records" (seed: u32) {
  world = model.random_world(seed)
  for apex in world.apexes {
    draft = scribe.draft_of(world, apex, seed)
    expect full_listing(draft.entries.join("")).sorted() == draft.listing.sorted()
  }
}

test "however an export is written, it reads back whole, or is refused at a doubtful name" (
  seed: u32,
) {
  world = model.random_world(seed)
  for apex in world.apexes.filter(each => each != "") {
    draft = scribe.draft_of(world, apex, seed, is_export: true)
    text = draft.entries.join("")
    if draft.doubtful_lines.first() is some(line) {
      expect refusal_of(text)?.line == line
    } else {
      expect full_listing(text).sorted() == draft.listing.sorted()
      expect parse("a..b", text).remarks
        == ["The SOA's name has no last dot, so it was taken as {apex}"]
    }
  }
}

test "an export's names are compared with its zone's by whole labels" {
  doubtful = each("example.com", "Ftp.EXAMPLE.com", `\101xample.com`, "*.example.com")
  expect refusal_of("{helpers.export}\n{doubtful} TXT a")?.line == 4

  relative = each("notexample.com", `ftp\.example.com`, `example.com\.`, "example.com.au", "com")
  read = parse("any", "{helpers.export}\n{relative} TXT a")
  expect read.zone.has(names.parse("{relative}.example.com"))
}

test "only an SOA's own line can make a name whole without its dot" {
  expect listing("a.test SOA . . 1 2 3 4 5\nwww CNAME a.test\n$ORIGIN a.test\nb.a.test NS .")
    == ["b.a.test.a.test.a.test. - NS .", "www.a.test. - CNAME a.test.a.test."]
  expect "{parse("b.zone", "a NS .\n SOA . . 1 2 3 4 5").zone.apex}" == "a.b."
  expect parse("any", `a\. SOA . . 1 2 3 4 5`).zone.apex == names.parse(`a\046`)
}

test "a second SOA with no last dot is blamed itself, and not the names above it" {
  expect refusal_of("a. SOA . . 1 2 3 4 5\nwww.a TXT a\nsub SOA . . 1 2 3 4 5")
    == Mistake { line: 3, message: "a zone can't have a second SOA record" }
}

test "a file of 100,000 SOAs with no last dot is refused without delay" {
  text = List.filled_by(100_000, at => "z{at.zero_pad(6)} SOA . . 1 2 3 4 5").join("\n")
  expect refusal_of(text)?.line == 2
}

test "a bad line anywhere refuses the file, and is the one that's blamed" (seed: u32) {
  world = model.random_world(seed)
  for apex in world.apexes {
    written = scribe.draft_of(world, apex, seed).entries
    for at in 0..=written.size {
      before = written[..at].join("")
      for bad_line in [
        "a. A 192.0.2", "\tA 192.0.2", "a. TXT \"open", "a. TXT )", "a. 60", "$INCLUDE other",
      ] {
        text = "{before}{bad_line}\n{written[at..].join("")}"
        expect parse("any", text) fails Mistake { line, .. } and line == before.count("\n") + 1
      }
    }
  }
}

test "a stray blank before any line's first word refuses the file" (seed: u32) {
  world = model.random_world(seed)
  for apex in world.apexes {
    written = scribe.draft_of(world, apex, seed).entries
    for at, entry in written {
      if entry[0] is ' ' | '\t' | ';' | '\r' | '\n' { continue }

      // Some owners, such as A, can be read as a type too. The rest of the line then doesn't fit.
      before = written[..at].join("")
      text = "{before} {written[at..].join("")}"
      expect parse("any", text) fails Mistake { line, .. } and line == before.count("\n") + 1
    }
  }
}

test "a backslash lets a label hold any byte" {
  byte = u8(each(0..256))
  var text = concat([head, `x\`, Int(byte).zero_pad(3), " A 192.0.2.1\n"])
  if not byte.is_digit() and byte is not '\r' | '\n' {
    text.extend(concat([`X\`, [byte], " A 192.0.2.1\n"]))
  }

  // Both spellings are one name, directly beneath the apex.
  read = parse("any", text)
  expect read.record_count == 2 and read.remarks.is_empty()
  expect read.zone.nodes.keys().map(name => name.depth()) == [2, 3]
}

test "a zone whose name is known has that as its origin, and its SOA has to be there" {
  apex = names.parse("a.test")
  read = parse_as(apex, "@ SOA . . 1 2 3 4 5\nwww.a.test TXT a", none)
  expect read.remarks.is_empty() and read.zone.has(names.parse("www.a.test.a.test"))

  soa = each("\na.test", "\nb.test.", "\ntest.", "$ORIGIN e.test.\n@", "@ SOA . . 1 2 3 4 5\nb.")
  expect parse_as(apex, "{soa} SOA . . 1 2 3 4 5", none) fails Mistake { line: 2, .. }
  expect parse_as(apex, "\0\0\0\x02\0\0\0\x01", none) fails Mistake { message, .. }
    and message.contains("raw format")
}
