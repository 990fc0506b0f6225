// Reads a type and its data, with example. as the origin, and prints them again.
fn reread(text: Str) -> Text {
  words = text.bytes.words().list()
  kind = records.parse_kind(words[0]) else panic("a test misspelled a type")
  data = read_data(kind, words[1..], word => {
    names.parse_with(word, () => Name { labels: ["example"] }) catch e { fail bad(word, e.message) }
  })

  record = records.Record { data }
  "{record.kind().mnemonic()} {record.value()}"
}

test "addresses have one spelling, and have to suit their type" {
  expect reread("A 192.0.2.1") == "A 192.0.2.1"
  expect reread("AAAA 2001:DB8:0::1") == "AAAA 2001:db8::1"
  expect reread(
    each("A ::1", "AAAA 192.0.2.1", "A 192.0.2.256", "A", "A 1.1.1.1 x")
  ) fails BadField { .. }
}

test "names in the data are completed by the origin" {
  expect reread("NS ns1") == "NS ns1.example."
  expect reread("CNAME @") == "CNAME example."
  expect reread("DNAME new.") == "DNAME new."
  expect reread("MX 10 mail.example") == "MX 10 mail.example.example."
  expect reread("PTR host") == "PTR host.example."
  expect reread("SRV 1 2 443 host") == "SRV 1 2 443 host.example."
  expect reread("RP admin @") == "RP admin.example. example."
  expect reread(`NAPTR 1 2 "s" "SIP" "" sip`) == `NAPTR 1 2 "s" "SIP" "" sip.example.`
  expect reread("SOA ns admin 7 1h 10m 1w 60")
    == "SOA ns.example. admin.example. 7 3600 600 604800 60"
}

test "an HTTPS record's target that lacks its last dot is shown as a server would send it" {
  expect reread("HTTPS 0 cdn.test") == "HTTPS 0 cdn.test.example."
}

// The data of each type that has a name in it, with % for the name, from the types' RFCs. It leaves
// out those that NOTES.md says are shown as written.
const data_with_names: List<Str> = [
  "NS %",
  "MD %",
  "MF %",
  "CNAME %",
  "SOA % % 1 2 3 4 5",
  "MB %",
  "MG %",
  "MR %",
  "PTR %",
  "MINFO % %",
  "MX 1 %",
  "RP % %",
  "AFSDB 1 %",
  "RT 1 %",
  "PX 1 % %",
  "SRV 1 2 3 %",
  `NAPTR 1 2 "s" "SIP" "" %`,
  "KX 1 %",
  "DNAME %",
  "NSEC % A RRSIG NSEC",
  "SVCB 0 %",
  `SVCB 1 % alpn="h2,h3" port=53`,
  "HTTPS 0 %",
  "HTTPS 1 % alpn=h2",
  "DSYNC CDS NOTIFY 53 %",
  "LP 1 %",
]

test "a name in any type's data is shown in full, however it's spelled" {
  pattern = each(data_with_names)
  (spelled, full) =
    each(("host", "host.example."), ("@", "example."), ("Host.Test.", "host.test."), (".", "."))

  expect reread(pattern.replace("%", spelled)) == pattern.replace("%", full)
  expect reread(pattern.cut('%').0) fails BadField { .. }
}

test "numbers are checked" {
  expect reread(
    each("MX 65536 a", "MX -1 a", "MX a", "SOA a b 4294967296 1 1 1 1")
  ) fails BadField { .. }
}

test "other data is kept as it's written" {
  written = each(`TXT "a" "b"`, `CAA 0 issue "ca.example"`, `TYPE65280 \# 1 ff`)
  expect reread(written) == written
}

// Returns the bytes that a zone file means by some text (RFC 1035, 5.1).
fn unescaped(written: [u8]) -> List<u8> {
  var bytes = List<u8>(), at = 0
  while at < written.size {
    if written[at] != '\\' {
      bytes.push(written[at])
      at += 1
    } else if written.slice(at + 1, at + 4)?.parse_digits(10) is some(number) {
      bytes.push(u8(number))
      at += 4
    } else {
      bytes.push(written[at + 1])
      at += 2
    }
  }

  bytes
}

test "text that's kept means the bytes that were written, and can be shown" (
  pieces: List<(u8, Char, u8)>,
) {
  var word = List<u8>()
  for (byte, char, style) in pieces {
    piece = if style % 4 == 0 { concat(["{char}"]) } else { concat([[byte]]) }
    if piece[0] == '\\' or (style % 3 == 0 and not piece[0].is_digit()) { word.push('\\') }
    word.extend(piece)
  }

  word.push('"')
  for (kind, before, after) in [("TXT", "", ""), ("NAPTR", `1 2 "" "" `, " .")] {
    words = before.bytes.words().list() + [word[..]] + after.bytes.words().list()
    data = read_data(records.parse_kind(kind) else panic("it's a type"), words, _ => names.root())
    shown = records.Record { data }.value()
    expect unescaped(shown) == concat([before, unescaped(word), after])
    expect not shown.char_list().any(char => char.is_unsafe_to_print())
  }
}

test "a record that steers a lookup is never kept unread" {
  expect reread(each(`NS \# 1 00`, `TYPE5 \#`, `A \# 4 c0000201`)) fails BadField { .. }
}

test "a time may have units" {
  expect read_period(each("5400", "1h30m", "90M")) == 5400
  expect read_period("4294967295") == 4_294_967_295
  expect read_period(each("", "h", "1h30", "1x", "4294967296", "7102w", "7101w1w")) fails BadField {
    ..,
  }
}
