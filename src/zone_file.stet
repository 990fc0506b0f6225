// Reads a whole zone file. Like a name server, it refuses a file that has any mistake, since a zone
// with a record left out would give wrong answers.
import ./assembly { ZoneFile, assemble, is_accounted_for }
import ./entries { Entry, Mistake }
import ./fields { BadField, bad }
import ./generate { Generator }
import ./includes { Files, max_inclusions }
import ./names { Name }
import ./origins { ImpliedOrigin }
import ./places { Inclusion, Place }
import ./records { Kind, Record }
import ./rows { Row }
import ./transfers
import ./zone { held_by }

const max_generated = 1_000_000

// A secondary saves its zones in this format, unless it's told otherwise.
const raw_format_mark: [u8; 4] = [0, 0, 0, 2]

// The part of a Context that's put back after an $INCLUDE.
data Scope { origin: Name? = none, owner: Name? = none, inclusion: Frozen<Inclusion>? = none }

// What one entry leaves for those after it.
type Context {
  implied_origin: ImpliedOrigin,
  scope: Scope = Scope {},
  default_ttl: u32? = none,
  last_ttl: u32? = none,
  generated_count: Int = 0,
  // A path for each inclusion so far, and for each that's still being read.
  included: List<Text> = [],
  unfinished: List<Text> = [],
}

// `files` has what the file includes, or is none if there's no root to take that from.
pub fn parse(file_name: Str, bytes: [u8], files: Files? = none) -> ZoneFile {
  // So the claims of `read_zone` are about this file and this answer.
  claim if succeeds {
    any read_zone(_, read) returned file { read == bytes and identical(file, result) }
  }

  implied_origin = match stated_apex(bytes, files) {
    some(apex) => ImpliedOrigin.of(apex)
    none => ImpliedOrigin.from_file_name(file_name)
  }

  read_zone(Context { implied_origin }, bytes, files)
}

// Reads a zone whose name is known, so that no origin is guessed and no dot is forgiven.
pub fn parse_as(apex: Name, bytes: [u8], files: Files?) -> ZoneFile {
  claim if succeeds { result.zone.apex == apex }
  claim if succeeds {
    any read_zone(_, read) returned file { read == bytes and identical(file, result) }
  }

  if bytes.starts_with(raw_format_mark) {
    fail Mistake { line: 1, message: "the file is in BIND's raw format, which isn't read" }
  }

  context = Context { implied_origin: ImpliedOrigin.of(apex), scope: Scope { origin: apex } }
  read_zone(context, bytes, files, apex)
}

// Looks ahead for the SOA's name, since that's the origin of the entries above it too. Returns none
// if the name needs an origin that the file doesn't give, or at a mistake, which is reported when
// the file is read in earnest.
fn stated_apex(bytes: [u8], files: Files?) -> Name? {
  unstated = names.root().child("")  // No file can spell this.
  var context = Context { implied_origin: ImpliedOrigin.of(unstated) }
  owner = try (context.find_soa(bytes, files) catch _ { none })
  if owner.is_within(unstated) { none } else { owner }
}

fn Context.find_soa(edit self, bytes: [u8], files: Files?) -> Name? {
  var reader = entries.Reader.new(bytes)
  while reader.next_entry() is some(entry) {
    if entry.is_directive("$INCLUDE") {
      (inner, outer) = @enter(entry, files)
      if @find_soa(inner, files) is some(owner) { return owner }
      @leave(outer)
      continue
    }

    // The records of a $GENERATE all have one type, so the first will do.
    read: Row? = if entry.is_directive("$GENERATE") {
      @read_generated(entry, Generator.new(entry.words), 0)
    } else {
      @read_entry(entry)
    }

    if read is some(row) and row.record.kind() == records.soa { return row.owner }
  }

  none
}

// `apex` is the name that the zone has to have, if a configuration gave one.
fn read_zone(take context: Context, bytes: [u8], files: Files?, apex: Name? = none) -> ZoneFile {
  // So the claims of `read_file` are about this file.
  claim if succeeds { Context.read_file(bytes: bytes) returned _ }

  // The zone then has every record that was read.
  claim if succeeds {
    every Context.read_entry returned read {
      if read is some(row) { is_accounted_for(row, result.zone, result.remarks) }
    }
  }

  // And it has no other.
  claim if succeeds {
    every owner: Name {
      every record in held_by(result.zone.nodes, owner) {
        any Context.read_entry returned some(row) { row.owner == owner and row.record == record }
      }
    }
  }

  var rows = List<Row>()
  context.read_file(bytes, files, edit rows)
  var file = assemble(rows, context.implied_origin.remarks, apex)
  file.included = Set.of(context.included).keys()
  file
}

// Reads the zone's own file, or one that it includes.
fn Context.read_file(edit self, bytes: [u8], files: Files?, edit rows: List<Row>) {
  // A file is accepted only if it was read to its end, and each of its entries was understood.
  claim if succeeds {
    last entries.Reader.next_entry returned none
      and entries.Reader.next_entry never failed
      and Context.read_entry never failed
      and Context.generate never failed
      and Context.enter never failed
      and Context.read_file never failed
  }

  claim after entries.Reader.next_entry returned some(entry) {
    Context.read_entry(entry: entry) called
      or Context.generate(entry: entry) called
      or Context.enter(entry: entry) called
  }

  // Each file that it includes is read in the same way.
  claim if succeeds {
    every inner: List<u8> {
      not (any Context.enter returned entered { entered.0 == inner })
        or Context.read_file(bytes: inner) returned _
    }
  }

  claim (old rows).is_prefix_of(rows)
  claim if succeeds { adds_what_was_read(old rows, rows) }

  // A transfer that shows that it broke off isn't accepted.
  claim if succeeds { not transfers.shows_break(bytes, rows[(old rows).size..]) }

  // Nor is one that sent only its SOA, which says nothing of the zone's other names.
  claim if succeeds { not transfers.sent_only_soa(bytes, rows[(old rows).size..]) }

  first = rows.size
  var reader = entries.Reader.new(bytes)
  loop {
    next = reader.next_entry() catch e { fail @place(e.line).mistake(e.message) }
    entry = next else break
    {
      if entry.is_directive("$INCLUDE") {
        (inner, outer) = @enter(entry, files)
        @read_file(inner, files, edit rows)
        @leave(outer)
      } else if entry.is_directive("$GENERATE") {
        @generate(entry, edit rows)
      } else if @read_entry(entry) is some(row) {
        rows.push(row)
      }
    } catch BadField(e) {
      fail @place(entry.line).mistake(e.message)
    }

    @implied_origin.refuse_doubt()
  }

  if transfers.flaw_in(bytes, rows[first..]) is some(flaw) {
    fail @place(flaw.line).mistake(flaw.message)
  }
}

fn Context.place(self, line: Int) -> Place { Place { inclusion: @scope.inclusion, line } }

// Begins an $INCLUDE. Returns the file's text, and what to put back after it.
fn Context.enter(edit self, entry: Entry, files: Files?) -> ([u8], Scope) {
  from files

  claim if succeeds {
    includes.path_in(entry) is some(path)
      and files is some(all)
      and all.get(path)?.contents is some(:bytes(text))
      and result.0 == text
  }

  directive = entry.words[0]
  written = includes.path_in(entry) else fail bad(directive, "takes a path, and perhaps an origin")
  fetched =
    files else fail bad(directive, "needs --root, the folder that stands for the server's /")
  if @included.size >= max_inclusions {
    fail BadField { message: "the zone has over {max_inclusions.with_commas()} inclusions" }
  }

  file = fetched.get(written) else panic("each file within the limit was fetched")
  if @unfinished.has(file.path) { fail BadField { message: "{file.path} includes itself" } }

  bytes = match file.contents {
    :bytes(found) => found[..]
    :unreadable(reason) => fail BadField { message: "{file.path} can't be read: {reason}" }
  }

  outer = copy @scope
  if entry.words.get(2) is some(word) { @scope.origin = @read_name(word) }
  top_line = outer.inclusion?.top_line else entry.line
  @scope.inclusion = Frozen.of(Inclusion { path: file.path, top_line })
  @included.push(file.path)
  @unfinished.push(file.path)
  (bytes, outer)
}

fn Context.leave(edit self, take outer: Scope) {
  @scope = outer
  _ = @unfinished.pop()
}

fn Context.generate(edit self, entry: Entry, edit rows: List<Row>) {
  claim (old rows).is_prefix_of(rows)
  claim if succeeds {
    Context.read_entry never failed and adds_what_was_read(old rows, rows)
  }

  // Each number gives a record, and an indented line after them inherits the same name as before.
  claim if succeeds {
    Generator.new(entry.words) returns made
      and rows.size == (old rows).size + made.last_index() + 1
      and @scope.owner == old @scope.owner
  }

  generator = Generator.new(entry.words)
  if generator.last_index() >= max_generated - @generated_count {
    fail BadField { message: "the zone has over {max_generated.with_commas()} generated records" }
  }

  count = generator.last_index() + 1
  @generated_count += count
  for index in 0..count { rows.push(@read_generated(entry, generator, index)) }
}

// Reads one of a $GENERATE's records just as if it were written out, so that it meets the same
// rules.
fn Context.read_generated(edit self, entry: Entry, generator: Generator, index: Int) -> Row {
  words = generator.words_at(index)
  inherited = @scope.owner.take()
  row = @read_entry(Entry {
    line: entry.line,
    is_indented: false,
    words: words.map(word => word[..]),
  })

  @scope.owner = inherited
  row else panic("a generated entry is never a directive or a signature")
}

fn Context.read_entry(edit self, entry: Entry) -> Row? {
  // Only a directive or a transfer's signature gives no record.
  claim if succeeds {
    (result is none) == (entry.words[0].starts_with("$") or transfers.is_signature(entry))
  }

  if transfers.is_signature(entry) { return none }
  if entry.words[0].starts_with("$") {
    if entry.is_indented {
      fail bad(entry.words[0], "has to be at the start of its line")
    }

    @obey(entry.words)
    return none
  }

  after_owner = entry.words[if entry.is_indented { 0 } else { 1 }..]
  (ttl, used) = read_ttl_and_class(after_owner)
  words = after_owner[used..]
  kind_word = words.first() else fail BadField { message: "the record has no type" }
  kind = records.parse_kind(kind_word) else fail bad(kind_word, "isn't a type of record")

  if entry.is_indented
      and used == 0
      and fields.is_shown_as_written(kind)
      and is_host_record(words[1..]) {
    fail bad(kind_word, "looks like a host's name, so the line may have a stray blank before it")
  }

  place = @place(entry.line)
  if not entry.is_indented { @scope.owner = @read_owner(entry.words[0], kind, place) }
  owner = @scope.owner
    else fail BadField { message: "the first record is indented, so it has no name" }

  data = fields.read_data(kind, words[1..], word => @read_name(word))
  if ttl is not none { @last_ttl = ttl }
  Row { place, owner, record: Record { data, ttl: ttl else @default_ttl else @last_ttl } }
}

// Returns whether these words would make an A, AAAA or CNAME record, if they came after a name.
fn is_host_record(words: [[u8]]) -> Bool {
  (_, used) = read_ttl_and_class(words) catch _ { return false }
  [kind_word, value] = words[used..] else return false
  kind = records.parse_kind(kind_word) else return false
  data = fields.read_data(kind, [value], word => fields.name_in(word, () => names.root())) catch _ {
    return false
  }

  data is :address(_) | :alias(_)
}

fn Context.obey(edit self, words: [[u8]]) {
  directive = words[0].upper_ascii()
  if directive != "$ORIGIN" and directive != "$TTL" {
    fail bad(words[0], "isn't supported: save the zone with its records written out")
  }

  [_, value] = words else fail bad(words[0], "takes one value")
  if directive == "$TTL" {
    @default_ttl = fields.read_period(value)
  } else {
    @scope.origin = @read_name(value)
  }
}

// Both are optional, and either may be first. Returns any TTL, and how many words they took.
fn read_ttl_and_class(words: [[u8]]) -> (u32?, Int) {
  var ttl: u32? = none, has_class = false, used = 0
  for word in words {
    upper = word.upper_ascii()
    if word[0].is_digit() and ttl is none {
      ttl = fields.read_period(word)
    } else if (upper == "IN" or upper == "CLASS1") and not has_class {
      has_class = true
    } else if upper == "CH" or upper == "HS" or upper == "CS" {
      fail bad(word, "isn't the Internet class, IN")
    } else {
      break
    }

    used += 1
  }

  (ttl, used)
}

fn Context.read_owner(edit self, word: [u8], kind: Kind, place: Place) -> Name {
  if @scope.origin is none {
    @implied_origin.read_owner(word, kind, place)
  } else {
    @read_name(word)
  }
}

fn Context.read_name(edit self, word: [u8]) -> Name {
  origin = @scope.origin else return @implied_origin.read_name(word)
  fields.name_in(word, () => copy origin)
}

// `after` has every record that's been read, and no other that `before` lacked.
spec fn adds_what_was_read(before: [Row], after: [Row]) -> Bool {
  (every Context.read_entry returned read {
    if read is some(row) { after.has(row) }
  })
    and every kept in after {
      before.has(kept) or any Context.read_entry returned some(row) { row == kept }
    }
}
