// Reads a whole zone file. Like a name server, it refuses a file that has any mistake, since a zone
// with a record left out would give wrong answers.
import ./assembly { ZoneFile, assemble, is_accounted_for }
import ./entries { Entry, Mistake }
import ./fields { BadField, bad }
import ./generate { Generator }
import ./includes { Files, max_inclusions }
import ./names { Name }
import ./origins { ImpliedOrigin }
import ./records
import ./rows { Row, RowReader, Scope }
import ./transfers
import ./zone { held_by }

const max_generated = 1_000_000

// A secondary saves its zones in this format, unless it's told otherwise.
const raw_format_mark: [u8; 4] = [0, 0, 0, 2]

// A walk through a zone's own file, and into each that it includes.
type Walk {
  reader: RowReader,
  generated_count: Int = 0,
  // A path for each inclusion so far, and for each that's still being read.
  included: List<Text> = [],
  unfinished: List<Text> = [],
}

// `files` has what the file includes, or is none if there's no root to take that from.
pub fn parse(file_name: Str, bytes: [u8], files: Files? = none) -> ZoneFile {
  // So the claims of `read_zone` are about this file and this answer.
  claim if succeeds {
    any read_zone(_, read) returned file { read == bytes and identical(file, result) }
  }

  implied_origin = match stated_apex(bytes, files) {
    some(apex) => ImpliedOrigin.of(apex)
    none => ImpliedOrigin.from_file_name(file_name)
  }

  read_zone(Walk { reader: RowReader.new(implied_origin) }, bytes, files)
}

// Reads a zone whose name is known, so that no origin is guessed and no dot is forgiven.
pub fn parse_as(apex: Name, bytes: [u8], files: Files?) -> ZoneFile {
  claim if succeeds { result.zone.apex == apex }
  claim if succeeds {
    any read_zone(_, read) returned file { read == bytes and identical(file, result) }
  }

  if bytes.starts_with(raw_format_mark) {
    fail Mistake { line: 1, message: "the file is in BIND's raw format, which isn't read" }
  }

  read_zone(Walk { reader: RowReader.new(ImpliedOrigin.of(apex), apex) }, bytes, files, apex)
}

// Looks ahead for the SOA's name, since that's the origin of the entries above it too. Returns none
// if the name needs an origin that the file doesn't give, or at a mistake, which is reported when
// the file is read in earnest.
fn stated_apex(bytes: [u8], files: Files?) -> Name? {
  unstated = names.root().child("")  // No file can spell this.
  var walk = Walk { reader: RowReader.new(ImpliedOrigin.of(unstated)) }
  owner = try (walk.find_soa(bytes, files) catch _ { none })
  if owner.is_within(unstated) { none } else { owner }
}

fn Walk.find_soa(edit self, bytes: [u8], files: Files?) -> Name? {
  var text = entries.Reader.new(bytes)
  while text.next_entry() is some(entry) {
    if entry.is_directive("$INCLUDE") {
      (inner, outer) = @enter(entry, files)
      if @find_soa(inner, files) is some(owner) { return owner }
      @leave(outer)
      continue
    }

    // The records of a $GENERATE all have one type, so the first will do.
    read: Row? = if entry.is_directive("$GENERATE") {
      @reader.read_generated(entry.line, Generator.new(entry.words).words_at(0))
    } else {
      @reader.read_entry(entry)
    }

    if read is some(row) and row.record.kind() == records.soa { return row.owner }
  }

  none
}

// `apex` is the name that the zone has to have, if a configuration gave one.
fn read_zone(take walk: Walk, bytes: [u8], files: Files?, apex: Name? = none) -> ZoneFile {
  // So the claims of `read_file` are about this file.
  claim if succeeds { Walk.read_file(bytes: bytes) returned _ }

  // The zone then has every record that was read.
  claim if succeeds {
    every RowReader.read_entry returned read {
      if read is some(row) { is_accounted_for(row, result.zone, result.remarks) }
    }
  }

  // And it has no other.
  claim if succeeds {
    every owner: Name {
      every record in held_by(result.zone.nodes, owner) {
        any RowReader.read_entry returned some(row) { row.owner == owner and row.record == record }
      }
    }
  }

  var rows = List<Row>()
  walk.read_file(bytes, files, edit rows)
  var file = assemble(rows, walk.reader.implied_origin.remarks, apex)
  file.included = Set.of(walk.included).keys()
  file
}

// Reads the zone's own file, or one that it includes.
fn Walk.read_file(edit self, bytes: [u8], files: Files?, edit rows: List<Row>) {
  // A file is accepted only if it was read to its end, and each of its entries was understood.
  claim if succeeds {
    last entries.Reader.next_entry returned none
      and entries.Reader.next_entry never failed
      and RowReader.read_entry never failed
      and Walk.generate never failed
      and Walk.enter never failed
      and Walk.read_file never failed
  }

  claim after entries.Reader.next_entry returned some(entry) {
    RowReader.read_entry(entry: entry) called
      or Walk.generate(entry: entry) called
      or Walk.enter(entry: entry) called
  }

  // Each file that it includes is read in the same way.
  claim if succeeds {
    every inner: List<u8> {
      not (any Walk.enter returned entered { entered.0 == inner })
        or Walk.read_file(bytes: inner) returned _
    }
  }

  claim (old rows).is_prefix_of(rows)
  claim if succeeds { adds_what_was_read(old rows, rows) }

  // A transfer that shows that it broke off isn't accepted.
  claim if succeeds { not transfers.shows_break(bytes, rows[(old rows).size..]) }

  // Nor is one that sent only its SOA, which says nothing of the zone's other names.
  claim if succeeds { not transfers.sent_only_soa(bytes, rows[(old rows).size..]) }

  first = rows.size
  var text = entries.Reader.new(bytes)
  loop {
    next = text.next_entry() catch e { fail @reader.place(e.line).mistake(e.message) }
    entry = next else break
    {
      if entry.is_directive("$INCLUDE") {
        (inner, outer) = @enter(entry, files)
        @read_file(inner, files, edit rows)
        @leave(outer)
      } else if entry.is_directive("$GENERATE") {
        @generate(entry, edit rows)
      } else if @reader.read_entry(entry) is some(row) {
        rows.push(row)
      }
    } catch BadField(e) {
      fail @reader.place(entry.line).mistake(e.message)
    }

    @reader.implied_origin.refuse_doubt()
  }

  if transfers.flaw_in(bytes, rows[first..]) is some(flaw) {
    fail @reader.place(flaw.line).mistake(flaw.message)
  }
}

// Begins an $INCLUDE. Returns the file's text, and what to put back after it.
fn Walk.enter(edit self, entry: Entry, files: Files?) -> ([u8], Scope) {
  from files

  claim if succeeds {
    includes.path_in(entry) is some(path)
      and files is some(all)
      and all.get(path)?.contents is some(:bytes(text))
      and result.0 == text
  }

  directive = entry.words[0]
  written = includes.path_in(entry) else fail bad(directive, "takes a path, and perhaps an origin")
  fetched =
    files else fail bad(directive, "needs --root, the folder that stands for the server's /")
  if @included.size >= max_inclusions {
    fail BadField { message: "the zone has over {max_inclusions.with_commas()} inclusions" }
  }

  file = fetched.get(written) else panic("each file within the limit was fetched")
  if @unfinished.has(file.path) { fail BadField { message: "{file.path} includes itself" } }

  bytes = match file.contents {
    :bytes(found) => found[..]
    :unreadable(reason) => fail BadField { message: "{file.path} can't be read: {reason}" }
  }

  outer = @reader.enter(entry, file.path)
  @included.push(file.path)
  @unfinished.push(file.path)
  (bytes, outer)
}

fn Walk.leave(edit self, take outer: Scope) {
  @reader.leave(outer)
  _ = @unfinished.pop()
}

fn Walk.generate(edit self, entry: Entry, edit rows: List<Row>) {
  claim (old rows).is_prefix_of(rows)
  claim if succeeds {
    RowReader.read_entry never failed and adds_what_was_read(old rows, rows)
  }

  // Each number gives a record, and an indented line after them inherits the same name as before.
  claim if succeeds {
    Generator.new(entry.words) returns made
      and rows.size == (old rows).size + made.last_index() + 1
      and @reader.scope.owner == old @reader.scope.owner
  }

  generator = Generator.new(entry.words)
  if generator.last_index() >= max_generated - @generated_count {
    fail BadField { message: "the zone has over {max_generated.with_commas()} generated records" }
  }

  count = generator.last_index() + 1
  @generated_count += count
  for index in 0..count {
    rows.push(@reader.read_generated(entry.line, generator.words_at(index)))
  }
}

// `after` has every record that's been read, and no other that `before` lacked.
spec fn adds_what_was_read(before: [Row], after: [Row]) -> Bool {
  (every RowReader.read_entry returned read {
    if read is some(row) { after.has(row) }
  })
    and every kept in after {
      before.has(kept) or any RowReader.read_entry returned some(row) { row == kept }
    }
}
