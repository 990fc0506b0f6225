// Reads a whole zone file. Like a name server, it refuses a file that has any mistake, since a zone
// with a record left out would give wrong answers.
import ./assembly { ZoneFile, assemble, is_accounted_for }
import ./entries { Mistake }
import ./includes { Files }
import ./names { Name }
import ./origins { ImpliedOrigin }
import ./rows { Row, RowReader }
import ./walk { Walk }
import ./zone { held_by }

// A secondary saves its zones in this format, unless it's told otherwise.
const raw_format_mark: [u8; 4] = [0, 0, 0, 2]

// `files` has what the file includes, or is none if there's no root to take that from.
pub fn parse(file_name: Str, bytes: [u8], files: Files? = none) -> ZoneFile {
  // So the claims of `read_zone` are about this file and this answer.
  claim if succeeds {
    any read_zone(_, read) returned file { read == bytes and identical(file, result) }
  }

  implied_origin = match stated_apex(bytes, files) {
    some(apex) => ImpliedOrigin.of(apex)
    none => ImpliedOrigin.from_file_name(file_name)
  }

  read_zone(RowReader.new(implied_origin), bytes, files)
}

// Reads a zone whose name is known, so that no origin is guessed and no dot is forgiven.
pub fn parse_as(apex: Name, bytes: [u8], files: Files?) -> ZoneFile {
  claim if succeeds { result.zone.apex == apex }
  claim if succeeds {
    any read_zone(_, read) returned file { read == bytes and identical(file, result) }
  }

  if bytes.starts_with(raw_format_mark) {
    fail Mistake { line: 1, message: "the file is in BIND's raw format, which isn't read" }
  }

  read_zone(RowReader.new(ImpliedOrigin.of(apex), apex), bytes, files, apex)
}

// Looks ahead for the SOA's name, since that's the origin of the entries above it too. Returns none
// if the name needs an origin that the file doesn't give, or at a mistake, which is reported when
// the file is read in earnest.
fn stated_apex(bytes: [u8], files: Files?) -> Name? {
  unstated = names.root().child("")  // No file can spell this.
  var walk = Walk.new(RowReader.new(ImpliedOrigin.of(unstated))), rows = List<Row>()
  walk.read_file(bytes, files, :first_soa, edit rows) catch _ { return none }
  owner = try rows.first()?.owner
  if owner.is_within(unstated) { none } else { owner }
}

// `apex` is the name that the zone has to have, if a configuration gave one.
fn read_zone(take reader: RowReader, bytes: [u8], files: Files?, apex: Name? = none) -> ZoneFile {
  // So the claims of `read_file` are about this file.
  claim if succeeds { Walk.read_file(bytes: bytes, goal: :whole_zone) returned _ }

  // The zone then has every record that was read.
  claim if succeeds {
    every RowReader.read_entry returned read {
      if read is some(row) { is_accounted_for(row, result.zone, result.remarks) }
    }
  }

  // And it has no other.
  claim if succeeds {
    every owner: Name {
      every record in held_by(result.zone.nodes, owner) {
        any RowReader.read_entry returned some(row) { row.owner == owner and row.record == record }
      }
    }
  }

  var walk = Walk.new(reader), rows = List<Row>()
  walk.read_file(bytes, files, :whole_zone, edit rows)
  var file = assemble(rows, walk.reader.implied_origin.remarks, apex)
  file.included = Set.of(walk.included).keys()
  file
}
