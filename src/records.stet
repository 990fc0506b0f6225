// Records and their types.
import addr { Addr }
import ./names { Name, Packed }

// A record's type, by its number.
pub type Kind = distinct u16

pub const a = Kind(1)
pub const ns = Kind(2)
pub const cname = Kind(5)
pub const soa = Kind(6)
pub const mx = Kind(15)
pub const txt = Kind(16)
pub const aaaa = Kind(28)
pub const srv = Kind(33)
pub const dname = Kind(39)
pub const ds = Kind(43)
pub const rrsig = Kind(46)
pub const nsec = Kind(47)
pub const nsec3 = Kind(50)

const mnemonics: List<(Str, u16)> = [
  ("A", 1),
  ("NS", 2),
  ("MD", 3),
  ("MF", 4),
  ("CNAME", 5),
  ("SOA", 6),
  ("MB", 7),
  ("MG", 8),
  ("MR", 9),
  ("NULL", 10),
  ("WKS", 11),
  ("PTR", 12),
  ("HINFO", 13),
  ("MINFO", 14),
  ("MX", 15),
  ("TXT", 16),
  ("RP", 17),
  ("AFSDB", 18),
  ("X25", 19),
  ("ISDN", 20),
  ("RT", 21),
  ("NSAP", 22),
  ("SIG", 24),
  ("KEY", 25),
  ("PX", 26),
  ("GPOS", 27),
  ("AAAA", 28),
  ("LOC", 29),
  ("SRV", 33),
  ("NAPTR", 35),
  ("KX", 36),
  ("CERT", 37),
  ("A6", 38),
  ("DNAME", 39),
  ("APL", 42),
  ("DS", 43),
  ("SSHFP", 44),
  ("IPSECKEY", 45),
  ("RRSIG", 46),
  ("NSEC", 47),
  ("DNSKEY", 48),
  ("DHCID", 49),
  ("NSEC3", 50),
  ("NSEC3PARAM", 51),
  ("TLSA", 52),
  ("SMIMEA", 53),
  ("HIP", 55),
  ("CDS", 59),
  ("CDNSKEY", 60),
  ("OPENPGPKEY", 61),
  ("CSYNC", 62),
  ("ZONEMD", 63),
  ("SVCB", 64),
  ("HTTPS", 65),
  ("DSYNC", 66),
  ("SPF", 99),
  ("NID", 104),
  ("L32", 105),
  ("L64", 106),
  ("LP", 107),
  ("EUI48", 108),
  ("EUI64", 109),
  ("URI", 256),
  ("CAA", 257),
  ("AMTRELAY", 260),
  ("RESINFO", 261),
  ("WALLET", 262),
  ("DLV", 32769),
]

// Reads a type such as MX or TYPE15, in either case. Types that are only for questions, such as
// ANY, aren't accepted.
pub fn parse_kind(word: [u8]) -> Kind? {
  upper = word.upper_ascii()
  if mnemonics.first_where(entry => upper == entry.0) is some(entry) { return Kind(entry.1) }

  number = try u16.of(try (try upper.strip_prefix("TYPE")).parse_digits(10))
  if number is 0 | 41 | 128..=255 { none } else { Kind(number) }
}

pub fn Kind.mnemonic(self) -> Text {
  entry = mnemonics.first_where(each => Kind(each.1) == self) else return "TYPE{u16(self)}"
  entry.0
}

// Each field that the program needs is kept as it was read, so that nothing has to be picked out of
// text. A Text here is all of the data, and is only ever shown or compared.
pub type Data =
  | address(Addr)                   // A or AAAA
  | server(Name)                    // NS
  | alias(Name)                     // CNAME
  | redirect(Name)                  // DNAME, which is an alias for every name beneath its owner
  | exchange(u16, Packed)           // MX
  | service(u16, u16, u16, Packed)  // SRV
  | authority(u32, Text)            // SOA, with its serial
  | signature(Kind?, Text)          // RRSIG, with the type that it covers if it names one
  | generic(Kind, Box<Generic>)     // MX or SRV in the \# form, boxed to keep the other cases small
  | other(Kind, Text)

// `target` is none if the data is malformed.
pub data Generic { target: Name?, text: Text }

// `ttl` is none if the file gave none.
pub data Record { data: Data, ttl: u32? = none }

pub fn Record.kind(self) -> Kind {
  match @data {
    :address(:v4(_)) => a
    :address(:v6(_, _)) => aaaa
    :server(_) => ns
    :alias(_) => cname
    :redirect(_) => dname
    :exchange(_, _) => mx
    :service(_, _, _, _) => srv
    :authority(_, _) => soa
    :signature(_, _) => rrsig
    :generic(kind, _) | :other(kind, _) => kind
  }
}

pub fn Record.value(self) -> Text {
  match @data {
    :address(address) => "{address}"
    :server(name) | :alias(name) | :redirect(name) => "{name}"
    :exchange(preference, target) => "{preference} {target.unpacked()}"
    :service(priority, weight, port, target) => "{priority} {weight} {port} {target.unpacked()}"
    :generic(_, generic) => generic.text
    :authority(_, text) | :signature(_, text) | :other(_, text) => text
  }
}

// Returns the name that a CNAME, MX or SRV record points at.
pub fn Record.target(self) -> Name? {
  claim if @data is :alias(target) { result == target }
  claim if result is not none { [cname, mx, srv].has(@kind()) }

  match @data {
    :alias(target) => target
    :exchange(_, target) | :service(_, _, _, target) => target.unpacked()
    :generic(kind, generic) if kind == mx or kind == srv => generic.target
    else => none
  }
}

// Names each type among these records, once.
pub fn mnemonics_of(held: [Record]) -> List<Text> {
  Set.of(held.map(record => record.kind())).map(kind => kind.mnemonic())
}

expect parse_kind(each("mx", "MX", "type15")) == Kind(15)
expect parse_kind(each("", "CNAM", "ANY", "TYPE", "TYPE255", "TYPE65536")) is none
expect Kind(65280).mnemonic() == "TYPE65280"

test "a type that's printed reads back the same" {
  for (mnemonic, number) in mnemonics {
    expect Kind(number).mnemonic() == mnemonic and parse_kind(mnemonic) == Kind(number)
  }
}
