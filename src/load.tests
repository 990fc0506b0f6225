import sim
import system { FakeDisk }

with Fs, Disk, FileInfo, FileControl = FakeDisk.new()

const zone_text = "@ SOA ns admin 1 2 3 4 5\nwww A 192.0.2.1\n"

fn write(path: Str, text: Str) { Fs.files[path] = copy text.bytes }

fn report(loader: Loader) -> List<Text> {
  loader.sources.map(source => match source.status {
    :loaded(summary) => "{source.path}: {summary.apex} {summary.record_count}"
    :refused(reason) => "{source.path}: {reason}"
  })
}

test "a folder's files are loaded, apart from hidden ones and those in subfolders" {
  for path in ["saved/b.zone", "saved/a.zone", "saved/.c.zone", "saved/old/d.zone"] {
    write(path, zone_text)
  }

  var loader = Loader.new()
  loader.add_path("saved")
  expect report(loader) == ["saved/a.zone: a. 2", "saved/b.zone: b. 2"]
}

test "a file that can't be used is reported, and none of it is loaded" {
  write("a.zone", zone_text)
  write("db.a", zone_text)
  write("b.zone", "{zone_text}mail A oops")

  var loader = Loader.new()
  loader.add_path("b.zone")
  loader.add_path("c.zone")
  loader.add_path("a.zone")
  loader.add_path("db.a")
  expect report(loader) == [
    "b.zone: line 3: \"oops\" isn't an IPv4 address",
    "c.zone: no such file or folder",
    "a.zone: a. 2",
    "db.a: an earlier file already has the zone a.",
  ]

  expect loader.zones.by_apex.keys() == [names.parse("a")]
}

test "whatever the disk does, a file is loaded whole or else reported" {
  for path in ["saved/a.zone", "saved/b.zone"] { write(path, zone_text) }

  var loader = Loader.new()
  simulate(() => loader.add_path("saved"))

  for apex in ["a", "b"] {
    is_reported = loader.sources.any(
      source => source.status is :refused(_)
        and (source.path == "saved" or source.path == "saved/{apex}.zone")
    )

    loaded = loader.zones.by_apex.get(names.parse(apex))
    expect is_reported == (loaded is none)
    if loaded is some(zone) {
      expect zone.addresses_at(names.parse("www.{apex}")).size == 1
    }
  }
}
