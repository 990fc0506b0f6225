// Reads the words that follow a record's type.
import addr
import codec
import ./names { Name }
import ./records { Data, Generic, Kind }

pub data BadField { message: Text }

// `rest` comes last, and stands for any number of words.
type Field = name | number | serial | period | text | rest

// A field that's been read.
type Value = name(Name) | number(u16) | serial(u32) | period(u32) | text(Text)

// The fields of the types that have names in them, which have to be completed by the origin. Other
// types are kept as they're written.
fn layout_of(kind: Kind) -> List<Field>? {
  match kind.mnemonic() {
    "PTR" | "MB" | "MD" | "MF" | "MG" | "MR" => [:name]
    "HTTPS" | "SVCB" => [:number, :name, :rest]
    "NSEC" => [:name, :rest]
    "PX" => [:number, :name, :name]
    "DSYNC" => [:text, :text, :number, :name]
    "MX" | "KX" | "RT" | "AFSDB" | "LP" => [:number, :name]
    "SRV" => [:number, :number, :number, :name]
    "NAPTR" => [:number, :number, :text, :text, :text, :name]
    "RP" | "MINFO" => [:name, :name]
    "SOA" => [:name, :name, :serial, :period, :period, :period, :period]
    else => none
  }
}

// Returns whether any words at all are accepted as this type's data.
pub fn is_shown_as_written(kind: Kind) -> Bool {
  not [records.a, records.aaaa, records.ns, records.cname, records.dname].has(kind)
    and layout_of(kind) is none
}

pub fn read_data(kind: Kind, words: [[u8]], read_name: fn([u8]) -> Name fails BadField) -> Data {
  // The data has the type that was written. A lookup would overlook a handoff or an alias that was
  // only kept as text.
  claim if succeeds { records.Record { data: result }.kind() == kind }
  claim if succeeds and result is :other(_, _) | :generic(_, _) {
    not [records.a, records.aaaa, records.ns, records.cname, records.dname].has(kind)
  }

  if words.is_empty() {
    fail BadField { message: "the {kind.mnemonic()} record has no data" }
  }

  if kind == records.a or kind == records.aaaa { return read_address(kind, only_word(kind, words)) }
  if kind == records.ns { return :server(read_name(only_word(kind, words))) }
  if kind == records.cname { return :alias(read_name(only_word(kind, words))) }
  if kind == records.dname { return :redirect(read_name(only_word(kind, words))) }
  if kind == records.rrsig {
    return :signature(records.parse_kind(words[0]), as_written(words))
  }

  layout = layout_of(kind) else return :other(kind, as_written(words))
  if is_generic(words) { return read_generic(kind, layout, words) }

  values = read_values(kind, layout, words, read_name)
  match values {
    [:number(preference), :name(target)] if kind == records.mx =>
      :exchange(preference, target.packed())
    [:number(priority), :number(weight), :number(port), :name(target)] if kind == records.srv =>
      :service(priority, weight, port, target.packed())
    [_, _, :serial(serial), ..] if kind == records.soa => :authority(serial, as_shown(values))
    else => :other(kind, as_shown(values))
  }
}

fn read_values(
  kind: Kind,
  layout: [Field],
  words: [[u8]],
  read_name: fn([u8]) -> Name fails BadField,
) -> List<Value> {
  check_count(kind, words, layout)
  var values = List<Value>()
  for at, word in words {
    values.push(match layout[min(at, layout.size - 1)] {
      :name => :name(read_name(word))
      :number => :number(u16.of(read_number(word)) else fail bad(word, "is more than 65535"))
      :serial => :serial(u32.of(read_number(word)) else fail bad(word, "doesn't fit in 32 bits"))
      :period => :period(read_period(word))
      :text | :rest => :text(legible(word))
    })
  }

  values
}

fn as_shown(values: [Value]) -> Text {
  var shown = ""
  for at, value in values {
    if at > 0 { shown.push(' ') }
    match value {
      :name(name) => shown.add("{name}")
      :number(number) => shown.add_int(number)
      :serial(number) | :period(number) => shown.add_int(number)
      :text(text) => shown.add(text)
    }
  }

  shown
}

// Any type's data may be written as \#, its size and then its bytes in hex (RFC 3597, 5).
fn is_generic(words: [[u8]]) -> Bool { words[0] == `\#` }

// This form is shown as written, and isn't checked. An SOA's serial isn't read from it, so that
// counts as 0.
fn read_generic(kind: Kind, layout: [Field], words: [[u8]]) -> Data {
  text = as_written(words)
  if kind == records.soa { return :authority(0, text) }
  if kind != records.mx and kind != records.srv { return :other(kind, text) }

  number_count = layout.count(field => field is :number)
  :generic(kind, Box.of(Generic { target: generic_target(words, number_count), text }))
}

// The data is some 16-bit numbers and then a name. Returns none if it's malformed.
fn generic_target(words: [[u8]], number_count: Size) -> Name? {
  size = try (try words.get(1)).parse_digits(10)
  bytes = try codec.from_hex(words[2..].flat_map(word => copy word))
  if bytes.size != size { return none }
  names.decode(try bytes.slice(2 * number_count, bytes.size))
}

fn as_written(words: [[u8]]) -> Text { words.map(word => legible(word)).join(" ") }

// Returns the word with \DDD for each byte that can't be shown, which means the same in a zone
// file.
fn legible(word: [u8]) -> Text {
  var text = "", at = 0
  while at < word.size {
    is_escaped = word[at] == '\\' and at + 1 < word.size
    if is_escaped { at += 1 }

    if word.decode_char(at) is some((char, size)) and not char.is_unsafe_to_print() {
      if is_escaped { text.push('\\') }
      text.push_char(char)
      at += size
    } else {
      text.add(names.escape(word[at]))
      at += 1
    }
  }

  text
}

fn only_word(kind: Kind, words: [[u8]]) -> [u8] {
  if is_generic(words) {
    fail bad(words[0], "data isn't supported for {kind.mnemonic()} records")
  }

  check_count(kind, words, [:text])
  words[0]
}

fn check_count(kind: Kind, words: [[u8]], layout: [Field]) {
  count = layout.count(field => field != :rest)
  has_rest = count < layout.size
  if words.size < count or (words.size > count and not has_rest) {
    wanted = "{if has_rest { "at least " } else { "" }}{count.with_noun("field", "fields")}"
    fail BadField { message: "{kind.mnemonic()} takes {wanted}, and this has {words.size}" }
  }
}

fn read_address(kind: Kind, word: [u8]) -> Data {
  wants_v4 = kind == records.a
  if addr.parse(word) is some(address) and (address is :v4(_)) == wants_v4 {
    return :address(address)
  }

  fail bad(word, "isn't an IPv{if wants_v4 { 4 } else { 6 }} address")
}

// `origin` is called for a name with no last dot.
pub fn name_in(word: [u8], origin: fn() -> Name fails BadField) -> Name {
  if word.starts_with("\"") { fail bad(word, "is in quotes, where a name should be") }
  names.parse_with(word, origin) catch names.BadName(problem) {
    fail bad(word, "isn't a name: {problem.message}")
  }
}

fn read_number(word: [u8]) -> u64 { word.to_u64() else fail bad(word, "isn't a number") }

table seconds_in(unit: u8) -> u32? {
  's'  => 1
  'm'  => 60
  'h'  => 3600
  'd'  => 86_400
  'w'  => 604_800
  else => none
}

const digits = ascii_set("0123456789")

// Reads a number of seconds, such as 5400 or 1h30m.
pub fn read_period(word: [u8]) -> u32 {
  period_of(word) else fail bad(word, "isn't a time such as 3600 or 1h that fits in 32 bits")
}

fn period_of(word: [u8]) -> u32? {
  if word.skip(0, digits) == word.size { return u32.of(try word.to_u64()) }

  var total: u32 = 0, at = 0
  while at < word.size {
    end = word.skip(at, digits)
    count = try u32.of(try word[at..end].to_u64())
    unit = try seconds_in((try word.get(end)).lower_ascii())
    total = try total.checked_add(try count.checked_mul(unit))
    at = end + 1
  }

  total
}

pub fn bad(word: [u8], complaint: Str) -> BadField {
  BadField { message: "\"{word.utf8_lossy()}\" {complaint}" }
}
