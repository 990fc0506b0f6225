// Reads a whole zone file. Like a name server, it refuses a file that has any mistake, since a zone
// with a record left out would give wrong answers.
import ./entries { Entry, Mistake }
import ./fields { BadField, bad }
import ./generate { Generator }
import ./names { Name }
import ./records { Data, Kind, Record }
import ./zone { Zone, held_by, is_under }

// `remarks` tell the user what was guessed or left out.
pub data ZoneFile { zone: Zone, record_count: Int, remarks: List<Text> }

const max_generated = 1_000_000

data Row { line: Int, owner: Name, record: Record }

// What one entry leaves for those after it.
type Context {
  file_name: Text,
  origin: Name? = none,
  has_origin_line: Bool = false,
  has_dotless_soa: Bool = false,
  // The first name that could be meant either way, if the SOA's has no last dot. The SOA may be
  // below it.
  doubt: Mistake? = none,
  owner: Name? = none,
  default_ttl: u32? = none,
  last_ttl: u32? = none,
  generated_count: Int = 0,
  remarks: List<Text> = [],
}

pub fn parse(file_name: Str, bytes: [u8]) -> ZoneFile {
  // So the claims of `read_zone` are about this file and this answer.
  claim if succeeds {
    any read_zone(_, read) returned file { read == bytes and identical(file, result) }
  }

  read_zone(Context { file_name, origin: stated_apex(bytes) }, bytes)
}

// Looks ahead for the SOA's name, since that's the origin of the entries above it too. Returns none
// if the name needs an origin that the file doesn't give, or at a mistake, which is reported when
// the file is read in earnest.
fn stated_apex(bytes: [u8]) -> Name? {
  unstated = names.root().child("")  // No file can spell this.
  var reader = entries.Reader.new(bytes), context = Context { file_name: "", origin: unstated }
  loop {
    entry = try (reader.next_entry() catch _ { none })

    // The records of a $GENERATE all have one type, and all leave the same TTL.
    read = if is_directive(entry, "$GENERATE") {
      context.read_generated(entry, Generator.new(entry.words), 0) catch _ { return none }
    } else {
      context.read_entry(entry) catch _ { return none }
    }

    if read is some(row) and row.record.kind() == records.soa {
      return if row.owner.is_within(unstated) { none } else { row.owner }
    }
  }
}

fn read_zone(take context: Context, bytes: [u8]) -> ZoneFile {
  // A file is accepted only if it was read to its end, and each of its entries was understood.
  claim if succeeds {
    last entries.Reader.next_entry returned none
      and entries.Reader.next_entry never failed
      and Context.read_entry never failed
  }

  claim after entries.Reader.next_entry returned some(entry) {
    Context.read_entry(entry: entry) called or Context.generate(entry: entry) called
  }

  // A transfer that shows that it broke off is never made into a zone, so it isn't accepted.
  claim if succeeds { assemble returned _ }
  claim before assemble(read, _) {
    not entries.has_line(bytes, "; Transfer failed")
      and if entries.has_line(bytes, "; <<>> DiG") {
        entries.has_line(bytes, ";; XFR size:") or is_closed(read)
      }
  }

  // The zone then has every record that was read.
  claim if succeeds {
    every Context.read_entry returned read {
      if read is some(row) { is_accounted_for(row, result.zone, result.remarks) }
    }
  }

  // And it has no other.
  claim if succeeds {
    every owner: Name {
      every record in held_by(result.zone.nodes, owner) {
        any Context.read_entry returned some(row) { row.owner == owner and row.record == record }
      }
    }
  }

  var reader = entries.Reader.new(bytes), rows = List<Row>()
  while reader.next_entry() is some(entry) {
    invariant every Context.read_entry returned read {
      if read is some(row) { rows.has(row) }
    }

    invariant every kept in rows {
      any Context.read_entry returned some(row) { row == kept }
    }

    {
      if is_directive(entry, "$GENERATE") {
        context.generate(entry, edit rows)
      } else if context.read_entry(entry) is some(row) {
        rows.push(row)
      }
    } catch e {
      fail Mistake { line: entry.line, message: e.message }
    }

    if context.has_dotless_soa and context.doubt is some(mistake) { fail mistake }
  }

  if sign_of_broken_transfer(bytes, rows) is some(line) {
    fail Mistake { line, message: "the transfer didn't finish, so names may be missing" }
  }

  assemble(rows, take context.remarks)
}

// A zone file has no mark at its end, but dig's output has. Returns the line that says that the
// transfer failed, or else dig's heading if nothing shows that it finished.
fn sign_of_broken_transfer(bytes: [u8], rows: [Row]) -> Int? {
  if entries.find_line(bytes, "; Transfer failed") is some(line) { return line }

  heading = try entries.find_line(bytes, "; <<>> DiG")
  has_finished = ends_with_soa_again(rows) or entries.find_line(bytes, ";; XFR size:") is not none
  if has_finished { none } else { heading }
}

fn ends_with_soa_again(rows: [Row]) -> Bool {
  first = rows.find_where(row => row.record.kind() == records.soa) else return false
  last = rows.size - 1
  first < last
    and rows[last].owner == rows[first].owner
    and rows[last].record.data == rows[first].record.data
}

// An indented directive is a mistake, which `read_entry` reports.
fn is_directive(entry: Entry, directive: Str) -> Bool {
  not entry.is_indented and entry.words[0].equals_no_case_ascii(directive)
}

fn Context.generate(edit self, entry: Entry, edit rows: List<Row>) {
  generator = Generator.new(entry.words)
  if generator.last_index() >= max_generated - @generated_count {
    fail BadField { message: "the zone has over {max_generated.with_commas()} generated records" }
  }

  count = generator.last_index() + 1
  @generated_count += count
  for index in 0..count { rows.push(@read_generated(entry, generator, index)) }
}

// Reads one of a $GENERATE's records just as if it were written out, so that it meets the same
// rules.
fn Context.read_generated(edit self, entry: Entry, generator: Generator, index: Int) -> Row {
  words = generator.words_at(index)
  inherited = @owner.take()
  row = @read_entry(Entry {
    line: entry.line,
    is_indented: false,
    words: words.map(word => word[..]),
  })

  @owner = inherited
  row else panic("a generated entry is never a directive or a signature")
}

fn Context.read_entry(edit self, entry: Entry) -> Row? {
  // Only a directive or a transfer's signature gives no record.
  claim if succeeds {
    (result is none) == (entry.words[0].starts_with("$") or is_transfer_signature(entry))
  }

  if is_transfer_signature(entry) { return none }
  if entry.words[0].starts_with("$") {
    if entry.is_indented {
      fail bad(entry.words[0], "has to be at the start of its line")
    }

    @obey(entry.words)
    return none
  }

  after_owner = entry.words[if entry.is_indented { 0 } else { 1 }..]
  (ttl, used) = @read_ttl_and_class(after_owner)
  words = after_owner[used..]
  kind_word = words.first() else fail BadField { message: "the record has no type" }
  kind = records.parse_kind(kind_word) else fail bad(kind_word, "isn't a type of record")

  if entry.is_indented
      and used == 0
      and fields.is_shown_as_written(kind)
      and is_host_record(words[1..]) {
    fail bad(kind_word, "looks like a host's name, so the line may have a stray blank before it")
  }

  if not entry.is_indented { @owner = @read_owner(entry, kind) }
  owner = @owner else fail BadField { message: "the first record is indented, so it has no name" }

  data = fields.read_data(kind, words[1..], word => @read_name(word))
  Row { line: entry.line, owner, record: Record { data, ttl } }
}

// Returns whether these words would make an A, AAAA or CNAME record, if they came after a name.
// They're read apart from the file, so that they leave no TTL or remark behind.
fn is_host_record(words: [[u8]]) -> Bool {
  var apart = Context { file_name: "", origin: names.root() }
  (_, used) = apart.read_ttl_and_class(words) catch _ { return false }
  [kind_word, value] = words[used..] else return false
  kind = records.parse_kind(kind_word) else return false
  data = fields.read_data(kind, [value], word => apart.read_name(word)) catch _ { return false }
  data is :address(_) | :alias(_)
}

// If a transfer needed a key, dig prints a TSIG line after each message. It's no part of the zone.
fn is_transfer_signature(entry: Entry) -> Bool {
  [_, "0", class, kind, ..] = entry.words else return false
  not entry.is_indented and class.equals_no_case_ascii("ANY") and kind.equals_no_case_ascii("TSIG")
}

fn Context.obey(edit self, words: [[u8]]) {
  directive = words[0].upper_ascii()
  if directive != "$ORIGIN" and directive != "$TTL" {
    fail bad(words[0], "isn't supported: save the zone with its records written out")
  }

  [_, value] = words else fail bad(words[0], "takes one value")
  if directive == "$TTL" {
    @default_ttl = fields.read_period(value)
  } else {
    @origin = @read_name(value)
    @has_origin_line = true
  }
}

// Both are optional, and either may be first. Returns the record's TTL, and how many words they
// took.
fn Context.read_ttl_and_class(edit self, words: [[u8]]) -> (u32?, Int) {
  var ttl: u32? = none, has_class = false, used = 0
  for word in words {
    upper = word.upper_ascii()
    if word[0].is_digit() and ttl is none {
      ttl = fields.read_period(word)
      @last_ttl = ttl
    } else if (upper == "IN" or upper == "CLASS1") and not has_class {
      has_class = true
    } else if upper == "CH" or upper == "HS" or upper == "CS" {
      fail bad(word, "isn't the Internet class, IN")
    } else {
      break
    }

    used += 1
  }

  (ttl else @default_ttl else @last_ttl, used)
}

// Some providers leave the last dot off the SOA's name. Above any $ORIGIN, that name is complete
// all the same, but then another that ends in it may have lost its dot too.
fn Context.read_owner(edit self, entry: Entry, kind: Kind) -> Name {
  word = entry.words[0]
  if @has_origin_line or word == "@" { return @read_name(word) }

  var is_dotless = false
  owner = name_in(word, () => {
    is_dotless = true
    if kind == records.soa { names.root() } else { @current_origin() }
  })

  if not is_dotless { return owner }
  if kind == records.soa {
    // A second SOA with another name is a mistake of its own.
    if @origin == owner and not @has_dotless_soa {
      @has_dotless_soa = true
      @remarks.push("The SOA's name has no last dot, so it was taken as {owner}")
    }
  } else if @doubt is none and @origin is some(origin) and owner.ends_twice_in(origin) {
    complaint = "has no last dot, like the SOA's name, so it could be complete or could be {owner}"
    @doubt = Mistake { line: entry.line, message: bad(word, complaint).message }
  }

  owner
}

fn Context.read_name(edit self, word: [u8]) -> Name { name_in(word, () => @current_origin()) }

fn name_in(word: [u8], origin: fn() -> Name fails BadField) -> Name {
  if word.starts_with("\"") { fail bad(word, "is in quotes, where a name should be") }
  names.parse_with(word, origin) catch names.BadName(problem) {
    fail bad(word, "isn't a name: {problem.message}")
  }
}

fn Context.current_origin(edit self) -> Name {
  if @origin is some(origin) { return origin }

  guess = origin_from(@file_name) else fail BadField { message: "this needs an $ORIGIN above it" }
  @remarks.push("It has no $ORIGIN, so {guess} was taken from the file's name.")
  @origin = guess
  guess
}

// A server is told each file's origin by its configuration, but files are usually named after it.
fn origin_from(file_name: Str) -> Name? {
  stem = file_name.strip_suffix(".zone")
    else file_name.strip_suffix(".db")
    else file_name.strip_suffix(".txt")
    else file_name.strip_prefix("db.")
    else file_name

  if stem == "root" { return names.root() }
  names.parse(stem) catch _ { none }
}

fn assemble(take rows: List<Row>, take remarks: List<Text>) -> ZoneFile {
  claim if succeeds {
    every row in old rows { is_accounted_for(row, result.zone, result.remarks) }
  }

  claim if succeeds { comes_from(result.zone, old rows) }

  soa = rows.first_where(row => row.record.kind() == records.soa)
    else fail Mistake { line: 1, message: "there's no SOA record, so this isn't a zone" }

  var zone = Zone.new(soa.owner, soa.record)
  var seen = Set<(Name, Data)>()
  seen.add((soa.owner, soa.record.data))

  // Aliases go last, so that each can be checked against all else that its name has.
  rows.sort_by(row => row.record.data is :alias(_) | :redirect(_))
  spec sorted = rows
  for at, row in take rows {
    invariant every done in sorted[..at] { is_accounted_for(done, zone, remarks) }
    invariant every pair in seen { holds(zone, pair.0, pair.1) and is_under(pair.0, zone.apex) }
    invariant comes_from(zone, old rows)

    // A second SOA outside the zone isn't ignored, since it means that the file has another zone.
    if not row.owner.is_within(zone.apex) and row.record.kind() != records.soa {
      remarks.push(outside_remark(row))
    } else if not is_hashed(row.record) and seen.add((row.owner, row.record.data)) {
      if conflict(zone, row) is some(message) { fail Mistake { line: row.line, message } }
      zone.add(row.owner, row.record)
    }
  }

  ZoneFile { zone, record_count: seen.size, remarks }
}

// The last record is an SOA that came before.
spec fn is_closed(rows: [Row]) -> Bool {
  rows.last() is some(last)
    and last.record.kind() == records.soa
    and any row in rows[..rows.size - 1] {
      row.owner == last.owner and row.record.data == last.record.data
    }
}

// The record is in the zone, unless it's a hash, or it's outside the zone and the user is told so.
spec fn is_accounted_for(row: Row, zone: Zone, remarks: [Text]) -> Bool {
  if is_under(row.owner, zone.apex) {
    is_hashed(row.record) or holds(zone, row.owner, row.record.data)
  } else {
    remarks.has(outside_remark(row))
  }
}

// Nothing in the zone is made up.
spec fn comes_from(zone: Zone, rows: [Row]) -> Bool {
  every owner: Name {
    every record in held_by(zone.nodes, owner) {
      any row in rows { row.owner == owner and row.record == record }
    }
  }
}

spec fn holds(zone: Zone, owner: Name, data: Data) -> Bool {
  any record in held_by(zone.nodes, owner) { record.data == data }
}

fn outside_remark(row: Row) -> Text {
  "Line {row.line} is ignored, because {row.owner} is outside the zone."
}

// The owner of an NSEC3 record is a hash, and not a name that exists (RFC 5155, 7.2.8).
fn is_hashed(record: Record) -> Bool {
  // The claims that every record is kept let these off, so no other type may count as one.
  claim if result {
    record.kind() == records.nsec3 or record.kind() == records.rrsig
  }

  :other(kind, text) = record.data else return false
  kind == records.nsec3
    or (kind == records.rrsig and records.parse_kind(text.cut(' ').0) == records.nsec3)
}

// Says why a name server would refuse to add this record to the zone.
fn conflict(zone: Zone, row: Row) -> Text? {
  held = zone.records_at(row.owner)
  match row.record.data {
    :alias(_) if not held.all(record => is_dnssec(record)) =>
      "{row.owner} has a CNAME record, so it can't have any other"
    :redirect(_) if held.any(record => record.data is :redirect(_) | :alias(_)) =>
      "{row.owner} has a DNAME record, so it can't have another alias"
    :server(_) if row.owner.is_wildcard() => "a wildcard can't have an NS record"
    :other(kind, _) if kind == records.soa => "a zone can't have a second SOA record"
    else => none
  }
}

fn is_dnssec(record: Record) -> Bool {
  record.kind() == records.rrsig or record.kind() == records.nsec
}
