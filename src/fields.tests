// Reads a type and its data, with example. as the origin, and prints them again.
fn reread(text: Str) -> Text {
  words = text.bytes.words().list()
  kind = records.parse_kind(words[0]) else panic("a test misspelled a type")
  data = read_data(kind, words[1..], word => {
    names.parse_with(word, () => Name { labels: ["example"] }) catch e { fail bad(word, e.message) }
  })

  record = records.Record { data }
  "{record.kind().mnemonic()} {record.value()}"
}

test "addresses have one spelling, and have to suit their type" {
  expect reread("A 192.0.2.1") == "A 192.0.2.1"
  expect reread("AAAA 2001:DB8:0::1") == "AAAA 2001:db8::1"
  expect reread(
    each("A ::1", "AAAA 192.0.2.1", "A 192.0.2.256", "A", "A 1.1.1.1 x")
  ) fails BadField { .. }
}

test "names in the data are completed by the origin" {
  expect reread("NS ns1") == "NS ns1.example."
  expect reread("CNAME @") == "CNAME example."
  expect reread("DNAME new.") == "DNAME new."
  expect reread("MX 10 mail.example") == "MX 10 mail.example.example."
  expect reread("PTR host") == "PTR host.example."
  expect reread("SRV 1 2 443 host") == "SRV 1 2 443 host.example."
  expect reread("RP admin @") == "RP admin.example. example."
  expect reread(`NAPTR 1 2 "s" "SIP" "" sip`) == `NAPTR 1 2 "s" "SIP" "" sip.example.`
  expect reread("SOA ns admin 7 1h 10m 1w 60")
    == "SOA ns.example. admin.example. 7 3600 600 604800 60"
}

test "numbers are checked" {
  expect reread(
    each("MX 65536 a", "MX -1 a", "MX a", "SOA a b 4294967296 1 1 1 1")
  ) fails BadField { .. }
}

test "other data is kept as it's written" {
  written = each(`TXT "a" "b"`, `CAA 0 issue "ca.example"`, `TYPE65280 \# 1 ff`)
  expect reread(written) == written
}

test "a record that steers a lookup is never kept unread" {
  expect reread(each(`NS \# 1 00`, `TYPE5 \#`, `A \# 4 c0000201`)) fails BadField { .. }
}

test "a time may have units" {
  expect read_period(each("5400", "1h30m", "90M")) == 5400
  expect read_period("4294967295") == 4_294_967_295
  expect read_period(each("", "h", "1h30", "1x", "4294967296", "7102w", "7101w1w")) fails BadField {
    ..,
  }
}
