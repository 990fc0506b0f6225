// Domain names. A name has just one form here, however it was spelled, so `==` compares names as
// the DNS does.

// These limits come from RFC 1035, and count bytes as they're sent.
const max_label_bytes = 63
const max_name_bytes = 255

// The labels run from the top down, so www.example.com. is ["com", "example", "www"]. Each is in
// lower case, with \DDD for any byte that's unprintable or means something in a zone file.
pub data Name { labels: List<Text> }

Name is Ordered

pub Name is Shown {
  fn text(self) -> Text { "{@labels.reversed().join(".")}." }
}

// A name in one allocation, where a Name takes one for each label. No label has a bare dot, so that
// can stand between them.
pub type Packed { labels: Text }

pub fn Name.packed(self) -> Packed { Packed { labels: @labels.join(".") } }

pub fn Packed.unpacked(self) -> Name {
  if @labels.is_empty() {
    root()
  } else {
    Name { labels: @labels.split('.').map(label => copy label) }
  }
}

pub table BadName | message: Str {
  empty_label     | "it has an empty label"
  long_label      | "a label is longer than 63 bytes"
  long_name       | "it's longer than 255 bytes"
  bad_escape      | "a backslash needs a character or three digits up to 255"
}

pub fn root() -> Name { Name { labels: [] } }

pub fn Name.depth(self) -> Size { @labels.size }

// Returns the name that's made of the top `depth` labels.
pub fn Name.ancestor(self, depth: Size) -> Name {
  require depth <= @labels.size

  Name { labels: copy @labels[..depth] }
}

pub fn Name.parent(self) -> Name? {
  if @labels.is_empty() { none } else { @ancestor(@labels.size - 1) }
}

// `label` has to be in the form that a Name keeps.
pub fn Name.child(self, take label: Text) -> Name { Name { labels: @labels + [label] } }

// Returns the wildcard directly beneath this name.
pub fn Name.wildcard(self) -> Name {
  claim result.labels == @labels + ["*"]

  @child("*")
}

pub fn Name.is_wildcard(self) -> Bool { @labels.last() == "*" }

// Returns whether this name is `top` or lies beneath it.
pub fn Name.is_within(self, top: Name) -> Bool {
  top.labels.size <= @labels.size and @labels[..top.labels.size] == top.labels
}

// Returns whether this name is `top` twice over, as a.b.a.b. is a.b., or lies beneath that.
pub fn Name.ends_twice_in(self, top: Name) -> Bool {
  @is_within(top) and @labels[top.labels.size..].first_items(top.labels.size) == top.labels
}

// Replaces the ancestor `owner` with `target`, as a DNAME record does. Returns none if the new name
// would be too long.
pub fn Name.moved(self, owner: Name, target: Name) -> Name? {
  require owner.labels.size <= @labels.size

  renamed = Name { labels: target.labels + @labels[owner.labels.size..] }
  if renamed.fits() { renamed } else { none }
}

pub fn Name.fits(self) -> Bool {
  claim result == (bytes_sent(@labels) <= 255)

  @label_bytes() < max_name_bytes
}

// Counts the labels with their lengths, which is all that's sent but the zero at the end.
pub fn Name.label_bytes(self) -> Int {
  claim result == bytes_sent(@labels) - 1

  @labels.sum(label => byte_count(label) + 1)
}

// Each label is sent with its length, and a zero ends the name.
pub spec fn bytes_sent(labels: [Text]) -> Int {
  1 + labels.sum(label => 1 + label.size - 3 * label.bytes.count(byte => byte == '\\'))
}

// Each escape takes four characters for one byte.
fn byte_count(label: Str) -> Int { label.size - 3 * label.bytes.count(byte => byte == '\\') }

// Reads a name as a zone file writes it. `origin` is called for one that doesn't end in a dot.
pub fn parse_with<E>(written: [u8], origin: fn() -> Name fails E) -> Name fails BadName | E {
  if written == "." { return root() }
  if written == "@" { return origin() }
  if written.is_empty() { fail BadName.empty_label }

  var labels = List<Text>(), at = 0, is_absolute = false
  while at < written.size {
    labels.push(read_label(written, edit at))
    is_absolute = at < written.size
    at += 1
  }

  labels.reverse()
  name = Name { labels: if is_absolute { labels } else { origin().labels + labels } }
  if not name.fits() { fail BadName.long_name }
  name
}

// Reads a whole name, with or without its last dot.
pub fn parse(written: [u8]) -> Name { parse_with(written, () => root()) }

// Leaves `at` on the dot after the label, or at the end.
fn read_label(written: [u8], edit at: Int) -> Text {
  var label = ""
  while at < written.size and written[at] != '.' {
    add_byte(edit label, read_byte(written, edit at))
  }

  if label.is_empty() { fail BadName.empty_label }
  if byte_count(label) > max_label_bytes { fail BadName.long_label }
  label
}

// Reads a name as it's sent: each label after its length, and then a zero. Returns none if the
// bytes are anything else.
pub fn decode(sent: [u8]) -> Name? {
  var labels = List<Text>(), at = 0
  while sent.get(at) is some(size) and 0 < size <= max_label_bytes {
    var label = ""
    for byte in try sent.slice(at + 1, at + 1 + size) { add_byte(edit label, byte) }
    labels.push(label)
    at += 1 + size
  }

  name = Name { labels: labels.reversed() }
  if sent[at..] == [0] and name.fits() { name } else { none }
}

fn add_byte(edit label: Text, byte: u8) {
  lower = byte.lower_ascii()
  if lower is '!'..='~' and not special.has(lower) {
    label.push(lower)
  } else {
    label.add(escape(lower))
  }
}

// Writes a byte as \DDD, which stands for it anywhere in a zone file.
pub fn escape(byte: u8) -> Text { "\\{Int(byte).zero_pad(3)}" }

const special = ascii_set(".\\\"();@$")

fn read_byte(written: [u8], edit at: Int) -> u8 {
  first = written[at]
  at += 1
  if first != '\\' { return first }

  escaped = written.get(at) else fail BadName.bad_escape
  if not escaped.is_digit() {
    at += 1
    return escaped
  }

  digits = written.slice(at, at + 3) else fail BadName.bad_escape
  number = digits.parse_digits(10) else fail BadName.bad_escape
  at += 3
  u8.of(number) else fail BadName.bad_escape
}
