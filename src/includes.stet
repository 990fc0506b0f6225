// Fetches the files that a zone includes, before any of it is interpreted. Each is read once, so
// the search for the SOA sees the same text as the reading that follows it.
import system
import ./entries { Entry }
import ./root { Root }

pub const max_inclusions = 1000

// `path` is where the user can find it.
pub data File { path: Text, contents: Contents }
pub type Contents = bytes(List<u8>) | unreadable(Text)

// Each file is under its path as the directive wrote it.
pub type Files = Map<Text, File>

// Returns the path of a well-formed $INCLUDE.
pub fn path_in(entry: Entry) -> Text? {
  if not entry.is_directive("$INCLUDE") or entry.words.size is not 2 | 3 { return none }
  system.decode_file_name(try entries.unquoted(entry.words[1]))
}

pub fn fetch(root: Root, bytes: [u8]) -> Files {
  claim never uses files except [Root.read]

  var files = Files()
  fetch_into(edit files, root, bytes)
  files
}

// This goes in the order that the zone is read in. So where it stops, at a mistake or at the limit,
// the zone will have been refused.
fn fetch_into(edit files: Files, root: Root, bytes: [u8]) {
  var reader = entries.Reader.new(bytes)
  while files.size < max_inclusions {
    entry = (reader.next_entry() catch _ { none }) else return
    written = path_in(entry) else continue
    if files.has(written) { continue }

    contents = Contents.bytes(root.read(written)) catch e { Contents.unreadable(e.reason) }
    files[written] = File { path: root.name_of(written), contents }
    if contents is :bytes(inner) { fetch_into(edit files, root, inner) }
  }
}
