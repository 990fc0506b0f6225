// The rule for which of a zone's files is used.

// A file that has no mistake. Each PATH is loaded in a turn of its own, and then each of the
// configuration's zones is. So two files have the same turn only if they're in the same folder.
pub data Candidate { turn: Int, serial: u32, record_count: Int, path: Str }

pub fn Candidate.beats(self, other: Candidate) -> Bool {
  if @turn != other.turn { return @turn < other.turn }
  if @serial != other.serial { return @serial > other.serial }
  if @record_count != other.record_count { return @record_count > other.record_count }

  // The folder is the same, so this is the first by name.
  @path < other.path
}
