// Builds names, files and zones for the tests.
import system { FakeDisk }
import ./entries { Mistake }
import ./includes { Files }
import ./load { Loader }
import ./model { World }
import ./names { Name }
import ./zone_file
import ./zones { Zones }

// This only says which fake `write` means. A test that calls it has to provide its own.
with Fs, Disk, FileInfo, FileControl = FakeDisk.new()

pub fn name(written: Str) -> Name {
  names.parse(written) catch e { panic("a test misspelled {written}: {e.message}") }
}

pub const soa = "@ 60 IN SOA ns1.example.com. h.example.com. 1 2 3 4 5"

// The first two lines of a file for the zone a.test.
pub const head = "$ORIGIN a.test.\n{soa}\n"

pub fn write(path: Str, text: Str) { Fs.files[path] = copy text.bytes }

// Writes a file for the zone a.test.
pub fn write_version(path: Str, serial: Int, lines: [Str] = []) {
  write(path, "{head.replace(" 1 2 ", " {serial} 2 ")}{lines.join("\n")}")
}

// Declares a zone, as a configuration would.
pub fn primary(zone: Str, file: Str) -> Text {
  "zone \"{zone}\" \{ type primary; file \"{file}\"; };"
}

pub fn refusal_of(text: Str, files: Files? = none) -> Mistake? {
  _ = zone_file.parse("any", text, files) catch e { return e }
  none
}

// Each zone is written as its apex, and then its lines after the SOA, with a bar before each.
pub fn loader_of(written: [Str]) -> Loader {
  load_good_files(written.map(each => {
    (apex, rest) = each.cut('|')
    "$ORIGIN {apex}\n{soa}\n{(rest else "").replace("|", "\n")}"
  }))
}

pub fn zones_of(written: [Str]) -> Zones { loader_of(written).zones }

pub fn loader_in(world: World) -> Loader {
  load_good_files(world.apexes.map(apex => world.file(apex)))
}

pub fn zones_in(world: World) -> Zones { loader_in(world).zones }

fn load_good_files(texts: [Text]) -> Loader {
  var loader = Loader.new()
  for text in texts { loader.add_contents("test", text) }
  for source in loader.ledger.sources {
    if source.status is not :loaded(_) { panic("a test's zone is wrong: {source.status}") }
  }

  loader
}

// Returns records by which x.{prefix}0 is rewritten `count` times, to x.{prefix}{count}.
pub fn dname_chain(prefix: Str, count: Int) -> Text {
  List.filled_by(count, at => "{prefix}{at} DNAME {prefix}{at + 1}").join("|")
}

// A provider's export, whose SOA's name has no last dot.
pub const export = """
  example.com 3600 IN SOA ns1.example.com. h.example.com. 1 2 3 4 5
  www.example.com. 60 IN A 192.0.2.3
  mail 60 IN A 192.0.2.2
  """
