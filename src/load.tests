import random
import sim
import system { FakeDisk }
import ./helpers { write }
import ./records
import ./rig { Rig }

with Fs, Disk, FileInfo, FileControl = FakeDisk.new()

const zone_text = "@ SOA ns admin 1 2 3 4 5\nwww A 192.0.2.1\n"

fn report(loader: Loader) -> List<Text> {
  loader.sources.map(source => match source.status {
    :loaded(summary) => "{source.path}: {summary.apex} {summary.record_count}"
    :passed_over(apex) => "{source.path}: passed over for {apex}"
    :refused(reason) => "{source.path}: {reason}"
  })
}

test "a folder's files are loaded, apart from hidden ones and those in subfolders" {
  for path in ["saved/b.zone", "saved/a.zone", "saved/.c.zone", "saved/old/d.zone"] {
    write(path, zone_text)
  }

  var loader = Loader.new()
  loader.add_path("saved")
  expect report(loader) == ["saved/a.zone: a. 2", "saved/b.zone: b. 2"]
}

test "a file that can't be used is reported, and none of it is loaded" {
  write("a.zone", zone_text)
  write("db.a", zone_text)
  write("b.zone", "{zone_text}mail A oops")

  var loader = Loader.new()
  loader.add_path("b.zone")
  loader.add_path("c.zone")
  loader.add_path("a.zone")
  loader.add_path("db.a")
  expect report(loader) == [
    "b.zone: line 3: \"oops\" isn't an IPv4 address",
    "c.zone: no such file or folder",
    "a.zone: a. 2",
    "db.a: passed over for a.",
  ]

  expect loader.zones.by_apex.keys() == [names.parse("a")]
}

test "whatever the disk does, a file is loaded whole or else reported" {
  for path in ["saved/a.zone", "saved/b.zone"] { write(path, zone_text) }

  var loader = Loader.new()
  simulate(() => loader.add_path("saved"))

  for apex in ["a", "b"] {
    is_reported = loader.sources.any(
      source => source.status is :refused(_)
        and (source.path == "saved" or source.path == "saved/{apex}.zone")
    )

    loaded = loader.zones.by_apex.get(names.parse(apex))
    expect is_reported == (loaded is none)
    if loaded is some(zone) {
      expect zone.addresses_at(names.parse("www.{apex}")).size == 1
    }
  }
}

// One file for a zone. `given` is the place, among the PATHs, of the file or its folder.
data Version { given: Int, path: Text, apex: Text, serial: Int, host_count: Int, is_broken: Bool }

// The order of these differs as text, as signed numbers, and by the arithmetic of RFC 1982.
const soa_forms: List<(Str, Int)> = [
  (". . 0 2 3 4 5", 0),
  (`\# 22 00 00 00000063 00000002 00000003 00000004 00000005`, 0),
  (`7\ 7 77 ( 009 99 3 4 5 )`, 9),
  (". . 10 2 3 4 5", 10),
  (". . 4294967295 2 3 4 5", 4_294_967_295),
]

// Writes versions of two zones, in folders and by themselves, and loads them. The TXT record at
// each one's apex is its path.
fn load_versions(seed: u32) -> (List<Version>, Loader) {
  var rng = random.new(seed), versions = List<Version>(), loader = Loader.new()
  for given in 0..1 + rng.below(3) {
    is_folder = rng.below(4) > 0
    top = "saved/p{9 - given}"
    for at in 0..if is_folder { 1 + rng.below(6) } else { 1 } {
      (soa, serial) = soa_forms[rng.below(soa_forms.size)]
      version = Version {
        given,
        path: if is_folder { "{top}/f{rng.below(10)}{at}" } else { top },
        apex: if rng.below(4) == 0 { "b." } else { "a." },
        serial,
        host_count: rng.below(3),
        is_broken: rng.below(6) == 0,
      }

      // Neither a repeat nor a record outside the zone counts.
      var text = "$ORIGIN {version.apex}\n@ SOA {soa}\n@ TXT {version.path}\n"
      text.add("@ TXT {version.path}\nout. TXT a\n".repeat(rng.below(3)))
      for host in 0..version.host_count { text.add("h{host} A 192.0.2.1\n") }
      if version.is_broken { text.add("www A oops\n") }
      write(version.path, text)
      versions.push(version)
    }

    loader.add_path("saved/p{9 - given}")
  }

  (versions, loader)
}

fn best_of(versions: [Version], apex: Str) -> Text? {
  usable = versions.filter(each => each.apex == apex and not each.is_broken)
  usable.min_by(each => (each.given, -each.serial, -each.host_count, each.path[..]))?.path
}

test "a zone comes from its earliest PATH, and there by serial, then records, then name" (
  seed: u32,
) {
  (versions, loader) = load_versions(seed)
  for written in ["a.", "b."] {
    apex = names.parse(written)
    used = loader.zones.by_apex.get(apex).map(zone => zone.records_of(apex, records.txt)[0].value())
    expect used == best_of(versions, written)
  }
}

test "the screen says which files failed, which were passed over, and which one answers" (
  seed: u32,
) {
  (versions, loader) = load_versions(seed)
  var rig = Rig.new(loader, size: (120, 20)), pages = List<Text>()
  for _ in versions {
    pages.push(rig.press(if pages.is_empty() { "5" } else { "j" }))
  }

  var failed = 0, passed = 0
  for version in versions {
    page = pages.first_where(each => each.contains("╭ {version.path} ")) else panic("it has a page")
    used = best_of(versions, version.apex)
    if version.is_broken {
      failed += 1
      expect page.contains("│ NOT LOADED: ")
    } else if used is some(other) and other != version.path {
      passed += 1
      expect page.contains("│ PASSED OVER: the zone {version.apex} comes from {other} ")
    } else {
      expect page.contains("│ LOADED: ")
      answer = rig.press("/{version.apex} TXT\r")
      expect answer.contains("TXT   {version.path} ")
      expect answer.contains("In the zone {version.apex} from {version.path} ")
    }
  }

  expected = match (failed, passed) {
    (0, 0) => none
    (0, 1) => some("1 file was passed over")
    (0, _) => some("{passed} files were passed over")
    (1, _) => some("1 file couldn't be loaded")
    else => some("{failed} files couldn't be loaded")
  }

  expect pages[0].lines()
      .filter_map(line => line.trim().strip_suffix(". Press 5 to see why."))
      .first()
    == expected
}
