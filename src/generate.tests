import system { FakeDisk }
import ./entries { Mistake }
import ./helpers { head, name, refusal_of, write }
import ./includes { verdict_on }
import ./rig { rig_of }
import ./zone_file { parse }

with Fs, Disk, FileInfo, FileControl = FakeDisk.new()

fn expect_same(directive: Str, written: Str) {
  (generated, plain) = (parse("any", "{head}{directive}"), parse("any", "{head}{written}"))
  expect generated.zone.nodes == plain.zone.nodes and generated.record_count == plain.record_count
}

test "a record is made for each number" {
  expect_same("$GENERATE 1-10/4 h$ A 192.0.2.$", "h1 A 192.0.2.1\nh5 A 192.0.2.5\nh9 A 192.0.2.9")
  expect_same("$generate 0-0/9 $ in 1h ptr ($.$)", "0 1h PTR 0.0")
  expect_same("$GENERATE 1-2 @ NS ns$", "@ NS ns1\n@ NS ns2")
  expect_same("$GENERATE 1-2 a CNAME b", "a CNAME b")
}

test "a number can be offset, padded and written in another base" {
  (format, written) = each(
    (`${0}`, "26"),
    (`${-26}`, "0"),
    (`${+4,1}`, "30"),
    (`${1,4}`, "0027"),
    (`${0,0,o}`, "32"),
    (`${0,3,x}`, "01a"),
    (`${0,3,X}`, "01A"),
    (`${0,2,d}}$`, "26}26"),
    (`\$$`, "$26"),
    (`\${0}`, `${0}`),
    (`\\$\065`, `\\26\065`),
  )

  expect_same("$GENERATE 26-26 h{format} TXT {format}", "h{written} TXT {written}")
}

test "two dollar signs are one, reading from the left" {
  (format, written) = each(
    ("a$$b$", "a$b1"),
    ("$$$", "$1"),
    ("$$$$", "$$"),
    (`$${0}`, `${0}`),
    (`${0}$`, "11"),
    (`\$$$`, "$$"),
    (`\\$$`, `\\$`),
  )

  expect_same("$GENERATE 1-1 h$ TXT {format}", "h1 TXT {written}")
  expect_same("$GENERATE 1-1 h{format} MX \"$ m{format}\"", "h{written} MX 1 m{written}")
}

test "a name may begin with a dollar sign" {
  expect_same("$GENERATE 1-1 {each(`\$`, "$$")}TTL TXT $", `\$TTL TXT 1`)
}

test "data's quotes are dropped, and the rest is read as if it were written out" {
  expect_same(`$GENERATE 1-1 h MX "$ ( x$ ) ; ${note"`, "h MX 1 x1")
  expect_same(`$GENERATE 1-1 h A "192.0.2.$"`, "h A 192.0.2.1")
  expect_same(`$GENERATE 1-1 h TXT "\"a; $\" b\;"`, `h TXT "a; 1" b\;`)
}

test "an indented line after it inherits the name above it, and the TTL that it gave" {
  expect_same("www TXT a\n$GENERATE 1-1 h$ 5 TXT b\n TXT c", "www TXT a\nh1 5 TXT b\nwww TXT c")
  expect refusal_of("$GENERATE 1-1 h$.a. TXT b\n TXT c\na. SOA . . 1 2 3 4 5")?.line == 2
}

test "a directive of any other form refuses the zone" {
  rest = each(
    "5-1 h$ A 192.0.2.$",
    "250-256 h$ A 192.0.2.$",
    `0-1 h${-1} A 192.0.2.1`,
    "0-1000000 h$ A 192.0.2.1",
    "0-9223372036854775807 h$ A 192.0.2.1",
    `1-1 h${9223372036854775807} A 192.0.2.1`,
    "{each("1-2/0", "1", "1-", "-1-2", "+1-2", "1-2-3", "1-2/", "1-2/-1", "1-2/1/1", "a-b")} h TXT a",
    "",
    "1-2 h$ A",
    "1-2 h$ MX 10 x$",
    "1-2 h$ TXT A 192.0.2.1",
    "1-2 h$ CH TXT a",
    "1-2 h$ 0 ANY TSIG {each("a", "TXT a")}",
    "1-2 h$ $ TXT a",
    `1-2 h$ 60 "A 192.0.2.$"`,
    `1-2 "h$" TXT a`,
    `1-2 h$ TXT ""`,
    `1-2 h$ TXT "a"b`,
    `1-2 h$ TXT "( a"`,
    `1-2 h$ TXT "\"a"`,
  )

  expect refusal_of("{head}$GENERATE {rest}\nwww A 192.0.2.1")?.line == 3
}

test "braces of any other form refuse the zone" {
  inside = each("}", "0", ",1}", "0,}", "0,-1}", "0,1,}", "0,1,n}", "0,1,D}", "0,1,d,}", "0,65536}")
  expect refusal_of("{head}$GENERATE 1-2 h TXT $\{{inside}")?.line == 3
}

test "the limit on generated records counts them all, and comes before they're made" {
  expect refusal_of("{head}$GENERATE 1-2 h TXT a\n$GENERATE 2-1000000 h$ TXT a")
    == Mistake { line: 4, message: "the zone has over 1,000,000 generated records" }
  expect parse("any", "{head}$GENERATE 0-9000000/3000000 h$ TXT a").record_count == 5
}

test "generated records meet the rules that written ones do" {
  rest = each("h CNAME x$", "* NS ns$", `@ SOA ". . $ 2 3 4 5"`, `h${0,63} TXT a`)
  expect refusal_of("{head}$GENERATE 1-2 {rest}")?.line == 3
  expect refusal_of("{helpers.export}\n$GENERATE 1-2 h$.example.com TXT a")?.line == 4
  expect parse("any", "{head}$GENERATE 1-1 h$.other. TXT a").remarks
    == ["Line 3 is ignored, because h1.other. is outside the zone."]
}

test "the SOA's name is the origin of the records that are generated above it" {
  soa = each("a.test. SOA . . 1 2 3 4 5", `$GENERATE 1-1 a.test. SOA ". . $ 2 3 4 5"`)
  read = parse("other.zone", "$GENERATE 1-2 h$ TXT a\n{soa}")
  expect read.zone.has(name("h2.a.test")) and read.remarks.is_empty()
}

test "any range gives the records that a plain loop does" (
  start: u8,
  stop: u8,
  step: u8,
  offset: i8,
) {
  directive = "$GENERATE {start}-{stop}/{step} h$ TXT $\{{offset},3,X}"
  if stop < start or step == 0 or Int(start) + offset < 0 {
    expect refusal_of("{head}{directive}")?.line == 3
    return
  }

  var written = ""
  for number in Int(start)..=Int(stop) {
    if (number - start) % step == 0 {
      written.add("h{number} TXT {(number + offset).hex(3).upper_ascii()}\n")
    }
  }

  expect_same(directive, written)
}

test "no name or data can crash it" (choices: List<u8>, split: u8) {
  alphabet = `$${},\"(; )-019xXd.@`
  text = choices.map(choice => alphabet[choice % alphabet.size])
  at = split % (text.size + 1)
  _ = parse("any", concat([head, "$GENERATE 0-2 h", text[..at], " TXT ", text[at..]])) catch _ {
    return
  }
}

test "the limit on generated records is for the whole zone" {
  write("copy/more", "$GENERATE 1-1000000 h$ TXT a")
  expect verdict_on("{head}$GENERATE 1-1 h TXT a\n$INCLUDE more")
    == "4: in copy/more: line 1: the zone has over 1,000,000 generated records"
}

test "generated names exist, and keep a wildcard from answering" {
  zone = [
    "a.test.",
    "* A 192.0.2.99",
    "$GENERATE 1-10/4 h$.lab A 192.0.2.$",
    `$GENERATE 10-11 m${-10,3} 300 IN MX "$ x${0,2,x}"`,
  ]

  var rig = rig_of([zone.join("|")])
  expect rig.press("5").contains("LOADED: 7 records")
  expect rig.press("/h9.lab.a.test\r").contains("A     192.0.2.9 ")
  expect rig.press("/h10.lab.a.test\r").contains("NO SUCH NAME")
  expect rig.press("/lab.a.test\r").contains("NO SUCH TYPE")
  expect rig.press("/m002.a.test\r").contains("A     192.0.2.99 ")
  expect rig.press("/m001.a.test MX\r").contains("MX    11 x0b.a.test.  (TTL 300)")
}

test "two dollar signs in a $GENERATE are shown as one" {
  var rig = rig_of(["a.test.|$GENERATE 1-1 h$ TXT a$$b$"])
  expect rig.press("/h1.a.test TXT\r").contains("TXT   a$b1 ")
}
