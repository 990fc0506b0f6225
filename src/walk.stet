// Goes through a zone's file entry by entry, and follows $INCLUDE and $GENERATE.
import ./entries { Entry }
import ./fields { BadField, bad }
import ./generate { Generator }
import ./includes { Files, max_inclusions }
import ./rows { Row, RowReader, Scope }
import ./transfers

const max_generated = 1_000_000

pub type Walk {
  pub readonly reader: RowReader,
  generated_count: Int = 0,
  // A path for each inclusion so far, and for each that's still being read.
  pub readonly included: List<Text> = [],
  unfinished: List<Text> = [],
}

// A look for the first SOA stops there, and leaves just that row. What it skips is judged when the
// whole zone is read.
pub type Goal = whole_zone | first_soa

pub fn Walk.new(take reader: RowReader) -> Walk { Walk { reader } }

// Reads the zone's own file, or one that it includes.
pub fn Walk.read_file(edit self, bytes: [u8], files: Files?, goal: Goal, edit rows: List<Row>) {
  // A file is accepted only if it was read to its end, and each of its entries was understood.
  claim if succeeds and goal is :whole_zone {
    last entries.Reader.next_entry returned none
      and entries.Reader.next_entry never failed
      and RowReader.read_entry never failed
      and Walk.generate never failed
      and Walk.enter never failed
      and Walk.read_file never failed
  }

  claim after entries.Reader.next_entry returned some(entry) {
    RowReader.read_entry(entry: entry) called
      or Walk.generate(entry: entry) called
      or Walk.enter(entry: entry) called
  }

  // Each file that it includes is read in the same way.
  claim if succeeds and goal is :whole_zone {
    every inner: List<u8> {
      not (any Walk.enter returned entered { entered.0 == inner })
        or Walk.read_file(bytes: inner, goal: goal) returned _
    }
  }

  claim if goal is :whole_zone { (old rows).is_prefix_of(rows) }
  claim if succeeds and goal is :whole_zone { adds_what_was_read(old rows, rows) }

  // A transfer that shows that it broke off isn't accepted.
  claim if succeeds and goal is :whole_zone {
    not transfers.shows_break(bytes, rows[(old rows).size..])
  }

  // Nor is one that sent only its SOA, which says nothing of the zone's other names.
  claim if succeeds and goal is :whole_zone {
    not transfers.sent_only_soa(bytes, rows[(old rows).size..])
  }

  first = rows.size
  var text = entries.Reader.new(bytes)
  loop {
    next = text.next_entry() catch e { fail @reader.place(e.line).mistake(e.message) }
    entry = next else break
    {
      if entry.is_directive("$INCLUDE") {
        (inner, outer) = @enter(entry, files)
        @read_file(inner, files, goal, edit rows)
        @leave(outer)
      } else if entry.is_directive("$GENERATE") {
        @generate(entry, goal, edit rows)
      } else if @reader.read_entry(entry) is some(row) {
        rows.push(row)
      }
    } catch BadField(e) {
      fail @reader.place(entry.line).mistake(e.message)
    }

    match goal {
      :whole_zone => @reader.implied_origin.refuse_doubt()
      :first_soa => {
        rows.retain(row => row.is_soa())
        if not rows.is_empty() { return }
      }
    }
  }

  if goal is :whole_zone and transfers.flaw_in(bytes, rows[first..]) is some(flaw) {
    fail @reader.place(flaw.line).mistake(flaw.message)
  }
}

// Begins an $INCLUDE. Returns the file's text, and what to put back after it.
fn Walk.enter(edit self, entry: Entry, files: Files?) -> ([u8], Scope) {
  from files

  claim if succeeds {
    includes.path_in(entry) is some(path)
      and files is some(all)
      and all.get(path)?.contents is some(:bytes(text))
      and result.0 == text
  }

  directive = entry.words[0]
  written = includes.path_in(entry) else fail bad(directive, "takes a path, and perhaps an origin")
  fetched =
    files else fail bad(directive, "needs --root, the folder that stands for the server's /")
  if @included.size >= max_inclusions {
    fail BadField { message: "the zone has over {max_inclusions.with_commas()} inclusions" }
  }

  file = fetched.get(written) else panic("each file within the limit was fetched")
  if @unfinished.has(file.path) { fail BadField { message: "{file.path} includes itself" } }

  bytes = match file.contents {
    :bytes(found) => found[..]
    :unreadable(reason) => fail BadField { message: "{file.path} can't be read: {reason}" }
  }

  outer = @reader.enter(entry, file.path)
  @included.push(file.path)
  @unfinished.push(file.path)
  (bytes, outer)
}

fn Walk.leave(edit self, take outer: Scope) {
  @reader.leave(outer)
  _ = @unfinished.pop()
}

fn Walk.generate(edit self, entry: Entry, goal: Goal, edit rows: List<Row>) {
  claim (old rows).is_prefix_of(rows)
  claim if succeeds {
    RowReader.read_entry never failed and adds_what_was_read(old rows, rows)
  }

  // Each number gives a record, and an indented line after them inherits the same name as before.
  claim if succeeds and goal is :whole_zone {
    Generator.new(entry.words) returns made
      and rows.size == (old rows).size + made.last_index() + 1
      and @reader.scope.owner == old @reader.scope.owner
  }

  generator = Generator.new(entry.words)

  // The records all have one type, so the first will do.
  if goal is :first_soa {
    return rows.push(@reader.read_generated(entry.line, generator.words_at(0)))
  }

  if generator.last_index() >= max_generated - @generated_count {
    fail BadField { message: "the zone has over {max_generated.with_commas()} generated records" }
  }

  count = generator.last_index() + 1
  @generated_count += count
  for index in 0..count {
    rows.push(@reader.read_generated(entry.line, generator.words_at(index)))
  }
}

// `after` has every record that's been read, and no other that `before` lacked.
spec fn adds_what_was_read(before: [Row], after: [Row]) -> Bool {
  (every RowReader.read_entry returned read {
    if read is some(row) { after.has(row) }
  })
    and every kept in after {
      before.has(kept) or any RowReader.read_entry returned some(row) { row == kept }
    }
}
