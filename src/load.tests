import file_details
import sim
import system { FakeDisk, FakeEnv }
import ./helpers { soa, write, write_version }
import ./main { start }
import ./rig { file_rows }

with Env = FakeEnv { vars: Map(), arguments: [] }, Fs, Disk, FileInfo, FileControl = FakeDisk.new()

const zone_text = "@ SOA ns admin 1 2 3 4 5\nwww A 192.0.2.1\n"

fn report(loader: Loader) -> List<Text> {
  loader.ledger.sources.map(source => match source.status {
    :loaded(summary) => "{source.path}: {summary.apex} {summary.record_count}"
    :passed_over(apex) => "{source.path}: passed over for {apex}"
    :refused(reason) => "{source.path}: {reason}"
  })
}

test "a folder's files are loaded, apart from hidden ones and those in subfolders" {
  for path in ["saved/b.zone", "saved/a.zone", "saved/.c.zone", "saved/old/d.zone"] {
    write(path, zone_text)
  }

  var loader = Loader.new()
  loader.add_path("saved")
  expect report(loader) == ["saved/a.zone: a. 2", "saved/b.zone: b. 2"]
}

test "a file that can't be used is reported, and none of it is loaded" {
  write("a.zone", zone_text)
  write("db.a", zone_text)
  write("b.zone", "{zone_text}mail A oops")

  var loader = Loader.new()
  loader.add_path("b.zone")
  loader.add_path("c.zone")
  loader.add_path("a.zone")
  loader.add_path("db.a")
  expect report(loader) == [
    "b.zone: line 3: \"oops\" isn't an IPv4 address",
    "c.zone: no such file or folder",
    "a.zone: a. 2",
    "db.a: passed over for a.",
  ]

  expect loader.zones.by_apex.keys() == [names.parse("a")]
}

test "whatever the disk does, a file is loaded whole or else reported" {
  for path in ["saved/a.zone", "saved/b.zone"] { write(path, zone_text) }

  var loader = Loader.new()
  simulate(() => loader.add_path("saved"))

  for apex in ["a", "b"] {
    is_reported = loader.ledger.sources.any(
      source => source.status is :refused(_)
        and (source.path == "saved" or source.path == "saved/{apex}.zone")
    )

    loaded = loader.zones.by_apex.get(names.parse(apex))
    expect is_reported == (loaded is none)
    if loaded is some(zone) {
      expect zone.addresses_at(names.parse("www.{apex}")).size == 1
    }
  }
}

test "a link that leads out of a folder, or to nothing, is listed as not loaded" {
  write_version("zones/a.db", 1)
  write("outside/b.db", "$ORIGIN b.test.\n{soa}")
  file_details.make_symlink("../outside/b.db", "zones/b.db")
  file_details.make_symlink("nothing", "zones/c.db")
  Env.arguments = ["zones"]

  var rig = start()
  expect rig.press("").contains("\n2 files couldn't be loaded.")
  expect file_rows(rig.press("5")) == ["b.db: not loaded", "c.db: not loaded", "a.db: a.test."]

  page = rig.press("j")
  expect page.contains("╭ zones/c.db ") and page.contains("NOT LOADED: no such file or folder ")
  expect page.contains("Nothing in this file is used for any answer. ")
  expect rig.press("/b.test\r").contains("UNKNOWN")
}

test "a file's row points to its remarks, and its page gives them" {
  write_version("a.db", 1, ["www.other. A 192.0.2.1"])
  Env.arguments = ["a.db"]
  var rig = start()
  screen = rig.press("5")
  expect file_rows(screen) == ["a.db: a.test. (see remarks)"]
  expect screen.contains("LOADED: 1 record of the zone a.test. ")
  expect screen.contains("Line 3 is ignored, because www.other. is outside the zone. ")
}
