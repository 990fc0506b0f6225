// Reads an entry as a record, with the origin, name and TTL that it inherits from those above it.
import ./entries { Entry }
import ./fields { BadField, bad }
import ./names { Name }
import ./origins { ImpliedOrigin }
import ./places { Inclusion, Place }
import ./records { Kind, Record }
import ./transfers

// A record as a file gave it, before it's known to belong in the zone.
pub data Row { place: Place, owner: Name, record: Record }

pub fn Row.is_soa(self) -> Bool { @record.kind() == records.soa }

// What one entry leaves for those after it.
pub type RowReader {
  pub readonly implied_origin: ImpliedOrigin,
  pub readonly scope: Scope,
  default_ttl: u32? = none,
  last_ttl: u32? = none,
}

// The part of a RowReader that's put back after an $INCLUDE.
pub data Scope { origin: Name?, owner: Name? = none, inclusion: Frozen<Inclusion>? = none }

// An `origin` counts as an $ORIGIN at the top of the file.
pub fn RowReader.new(take implied_origin: ImpliedOrigin, take origin: Name? = none) -> RowReader {
  RowReader { implied_origin, scope: Scope { origin } }
}

pub fn RowReader.place(self, line: Int) -> Place { Place { inclusion: @scope.inclusion, line } }

// Goes into the file at `path`, which the $INCLUDE names. Returns what to put back after it.
pub fn RowReader.enter(edit self, directive: Entry, path: Str) -> Scope {
  outer = copy @scope
  if directive.words.get(2) is some(word) { @scope.origin = @read_name(word) }
  top_line = outer.inclusion?.top_line else directive.line
  @scope.inclusion = Frozen.of(Inclusion { path, top_line })
  outer
}

pub fn RowReader.leave(edit self, take outer: Scope) { @scope = outer }

// Also obeys $ORIGIN and $TTL.
pub fn RowReader.read_entry(edit self, entry: Entry) -> Row? {
  // Only a directive or a transfer's signature gives no record.
  claim if succeeds {
    (result is none) == (entry.words[0].starts_with("$") or transfers.is_signature(entry))
  }

  if transfers.is_signature(entry) { return none }
  if entry.words[0].starts_with("$") {
    if entry.is_indented {
      fail bad(entry.words[0], "has to be at the start of its line")
    }

    @obey(entry.words)
    return none
  }

  after_owner = entry.words[if entry.is_indented { 0 } else { 1 }..]
  (ttl, used) = read_ttl_and_class(after_owner)
  words = after_owner[used..]
  kind_word = words.first() else fail BadField { message: "the record has no type" }
  kind = records.parse_kind(kind_word) else fail bad(kind_word, "isn't a type of record")

  if entry.is_indented
      and used == 0
      and fields.is_shown_as_written(kind)
      and is_host_record(words[1..]) {
    fail bad(kind_word, "looks like a host's name, so the line may have a stray blank before it")
  }

  place = @place(entry.line)
  if not entry.is_indented { @scope.owner = @read_owner(entry.words[0], kind, place) }
  owner = @scope.owner
    else fail BadField { message: "the first record is indented, so it has no name" }

  data = fields.read_data(kind, words[1..], word => @read_name(word))
  if ttl is not none { @last_ttl = ttl }
  Row { place, owner, record: Record { data, ttl: ttl else @default_ttl else @last_ttl } }
}

// Reads one of a $GENERATE's records just as if it were written out, so that it meets the same
// rules. An indented line doesn't inherit its name.
pub fn RowReader.read_generated(edit self, line: Int, words: [List<u8>]) -> Row {
  inherited = @scope.owner.take()
  row = @read_entry(Entry { line, is_indented: false, words: words.map(word => word[..]) })
  @scope.owner = inherited
  row else panic("a generated entry is never a directive or a signature")
}

// Returns whether these words would make an A, AAAA or CNAME record, if they came after a name.
fn is_host_record(words: [[u8]]) -> Bool {
  (_, used) = read_ttl_and_class(words) catch _ { return false }
  [kind_word, value] = words[used..] else return false
  kind = records.parse_kind(kind_word) else return false
  data = fields.read_data(kind, [value], word => fields.name_in(word, () => names.root())) catch _ {
    return false
  }

  data is :address(_) | :alias(_)
}

fn RowReader.obey(edit self, words: [[u8]]) {
  directive = words[0].upper_ascii()
  if directive != "$ORIGIN" and directive != "$TTL" {
    fail bad(words[0], "isn't supported: save the zone with its records written out")
  }

  [_, value] = words else fail bad(words[0], "takes one value")
  if directive == "$TTL" {
    @default_ttl = fields.read_period(value)
  } else {
    @scope.origin = @read_name(value)
  }
}

// Both are optional, and either may be first. Returns any TTL, and how many words they took.
fn read_ttl_and_class(words: [[u8]]) -> (u32?, Int) {
  var ttl: u32? = none, has_class = false, used = 0
  for word in words {
    upper = word.upper_ascii()
    if word[0].is_digit() and ttl is none {
      ttl = fields.read_period(word)
    } else if (upper == "IN" or upper == "CLASS1") and not has_class {
      has_class = true
    } else if upper == "CH" or upper == "HS" or upper == "CS" {
      fail bad(word, "isn't the Internet class, IN")
    } else {
      break
    }

    used += 1
  }

  (ttl, used)
}

fn RowReader.read_owner(edit self, word: [u8], kind: Kind, place: Place) -> Name {
  if @scope.origin is none {
    @implied_origin.read_owner(word, kind, place)
  } else {
    @read_name(word)
  }
}

fn RowReader.read_name(edit self, word: [u8]) -> Name {
  origin = @scope.origin else return @implied_origin.read_name(word)
  fields.name_in(word, () => copy origin)
}
