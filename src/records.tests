import codec
import ./helpers { name, zones_of }

// Reads a type and its data, with test. as the origin.
fn target_in(written: Str) -> Name? {
  loaded = zones_of(["test.|host {written}"])
  loaded.zone_at(name("test")).records_at(name("host.test"))[0].target()
}

test "a target is the name that was read, however it was spelled" {
  (spelled, full) = each(
    ("Mail", "mail.test."),
    ("mail.test", "mail.test.test."),
    ("@", "test."),
    (".", "."),
    (`a\ b\.c.`, `a\032b\046c.`),
    (`\#`, "#.test."),
  )

  expect target_in("{each("MX 10", "SRV 1 2 3", "TYPE15 0")} {spelled}") == name(full)
}

test "only CNAME, MX and SRV records have a target" {
  expect target_in("CNAME www") == name("www.test")
  expect target_in(each("NS a", "DNAME a", "PTR a", "KX 1 a", "TXT 1 a.", "A 192.0.2.1")) is none
}

test "data in the generic form has a target too" {
  expect target_in(`MX \# 8 000a 024D2e 016100`) == name(`m\046.a`)
  expect target_in(`SRV \# 9 0000 0000 13c4 01 61 00`) == name("a")
  expect target_in(`MX \# 3 000000`) == names.root()
}

test "generic data that's malformed has none" {
  data = each(
    "",
    "0",
    "1 00",
    "2 000a",
    "4 000a00",
    "4 000a0161",
    "4 000a0561",
    "4 000a0000",
    "4 000ac00c",
    "3 000a0",
    "mail.test.",
    "68 000a40{"61".repeat(64)}00",
  )

  expect target_in("MX \\# {data}") is none
}

test "any label is the same name in either form" (label: List<u8>) {
  bytes = label.first_items(62) + ['x']
  sent = concat([[0, 10, u8(bytes.size)], bytes, [0]])
  spelled = bytes.map(byte => "\\{Int(byte).zero_pad(3)}").join("")
  expect target_in("MX \\# {sent.size} {codec.hex(sent)}") == name(spelled)
  expect target_in("MX 10 {spelled}.") == name(spelled)
}

test "no generic data can crash it" (bytes: List<u8>) {
  _ = target_in("{each("MX", "SRV")} \\# {bytes.size} {codec.hex(bytes)}")
}
