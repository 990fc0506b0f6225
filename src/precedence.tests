// Which of a zone's files is used, and what the screen says of the others.
import random
import system { FakeDisk, FakeEnv }
import ./helpers { primary, write, write_version }
import ./load { Loader }
import ./main { start }
import ./names
import ./records
import ./rig { Rig, file_rows }

with Env = FakeEnv { vars: Map(), arguments: [] }, Fs, Disk, FileInfo, FileControl = FakeDisk.new()

test "on a tie the first by name is used, whichever was read first" {
  var loader = Loader.new()
  for file_name in each(["a", "B", "c"], ["c", "a", "B"], ["B", "c", "a"]) {
    loader.add_contents("zones/{file_name}", helpers.head)
  }

  expect loader.ledger.sources
      .filter(source => source.status is :loaded(_))
      .map(source => source.path)
    == ["zones/B"]
}

fn write_zone_and_backup() {
  write_version("zones/a.test.old", 9, ["www A 192.0.2.1", "gone A 192.0.2.9"])
  write_version("zones/a.test.zone", 10, ["new A 192.0.2.2"])
  Env.arguments = ["zones"]
}

test "a backup doesn't answer in place of the zone beside it" {
  write_zone_and_backup()
  var rig = start()
  screen = rig.press("/new.a.test\r")
  expect screen.contains("ANSWER")
    and screen.contains("In the zone a.test. from zones/a.test.zone ")
  expect screen.contains("\n1 file was passed over. Press 5 to see why.")
  expect rig.press("/gone.a.test\r").contains("NO SUCH NAME")

  files = rig.press("5")
  expect file_rows(files) == ["a.test.old: passed over", "a.test.zone: a.test."]
  expect files.contains("PASSED OVER: the zone a.test. comes from zones/a.test.zone ")
}

test "a backup answers if it's named before its folder" {
  write_zone_and_backup()
  Env.arguments = ["zones/a.test.old", "zones"]
  var rig = start()
  screen = rig.press("/gone.a.test\r")
  expect screen.contains("ANSWER") and screen.contains("In the zone a.test. from zones/a.test.old ")
  expect screen.contains("\n2 files were passed over. Press 5 to see why.")
}

test "a file that the zone includes doesn't answer in its place" {
  write_version("zones/a.test.head", 1)
  write("zones/a.test.zone", "$INCLUDE a.test.head\nwww A 192.0.2.1")
  if each(false, true) {
    Fs.files["zones/a.test.zz"] = copy Fs.files["zones/a.test.zone"]
  }

  Env.arguments = ["--root", "zones", "zones"]
  var rig = start()
  screen = rig.press("/www.a.test\r")
  expect screen.contains("ANSWER")
    and screen.contains("In the zone a.test. from zones/a.test.zone ")
  expect file_rows(rig.press("5"))[0] == "a.test.head: passed over"
}

test "a broken file takes no zone's place, and only it is counted, and is listed first" {
  write_zone_and_backup()
  broken = each("a.test.new", "a.test.zz")
  write_version("zones/{broken}", 11, ["www A oops"])

  var rig = start()
  screen = rig.press("/new.a.test\r")
  expect screen.contains("ANSWER")
    and screen.contains("In the zone a.test. from zones/a.test.zone ")
  expect screen.contains("\n1 file couldn't be loaded.") and not screen.contains("passed over")
  expect file_rows(rig.press("5"))
    == ["{broken}: not loaded", "a.test.old: passed over", "a.test.zone: a.test."]
}

fn configure_draft(line: Str) {
  write("srv/named.conf", primary("a.test", "a.db"))
  write_version("srv/a.db", 1, ["www A 192.0.2.1"])
  write_version("draft/a.db", 1, [line])
  Env.arguments = ["--root", "srv", "--config", "srv/named.conf", "draft/a.db"]
}

test "a good draft answers, and nothing is said to have failed" {
  configure_draft("www A 192.0.2.2")
  var rig = start()
  screen = rig.press("/www.a.test\r")
  expect screen.contains("A     192.0.2.2 ")
    and screen.contains("In the zone a.test. from draft/a.db ")
  expect screen.contains("\n1 file was passed over.") and not screen.contains("couldn't be loaded")
}

test "if a draft is broken, the answer names the server's copy" {
  configure_draft("www A 192.0.2.222.2")
  var rig = start()
  screen = rig.press("/www.a.test\r")
  expect screen.contains("A     192.0.2.1 ")
    and screen.contains("In the zone a.test. from srv/a.db ")
  expect screen.contains("\n1 file couldn't be loaded.")
  expect rig.press("5j").contains("a.test. in srv/a.db ")
}

test "a server's copy that's broken couldn't be loaded, though a draft replaces it" {
  configure_draft("www A 192.0.2.2")
  write_version("srv/a.db", 1, ["www A oops"])
  var rig = start()
  expect rig.press("").contains("\n1 file couldn't be loaded.")
  expect file_rows(rig.press("5")) == ["a.db: a.test. not loaded", "a.db: a.test."]
}

test "a configuration that declares a zone twice uses the first, whatever its serial" {
  write("srv/named.conf", "{primary("a.test", "one")}\n{primary("a.test", "two")}")
  write_version("srv/one", 1, ["www A 192.0.2.1"])
  write_version("srv/two", 2, ["www A 192.0.2.2"])
  Env.arguments = ["--root", "srv", "--config", "srv/named.conf"]

  var rig = start()
  screen = rig.press("/www.a.test\r")
  expect screen.contains("A     192.0.2.1 ")
    and screen.contains("In the zone a.test. from srv/one ")
  expect screen.contains("\n1 file was passed over.")

  files = rig.press("5")
  expect file_rows(files) == ["two: a.test. passed over", "one: a.test."]
  expect rig.press("\r") == files
}

// One file for a zone. `given` is the place, among the PATHs, of the file or its folder.
data Version { given: Int, path: Text, apex: Text, serial: Int, host_count: Int, is_broken: Bool }

// The order of these differs as text, as signed numbers, and by the arithmetic of RFC 1982.
const soa_forms: List<(Str, Int)> = [
  (". . 0 2 3 4 5", 0),
  (`\# 22 00 00 00000063 00000002 00000003 00000004 00000005`, 0),
  (`7\ 7 77 ( 009 99 3 4 5 )`, 9),
  (". . 10 2 3 4 5", 10),
  (". . 4294967295 2 3 4 5", 4_294_967_295),
]

// Writes versions of two zones, in folders and by themselves, and loads them. The TXT record at
// each one's apex is its path.
fn load_versions(seed: u32) -> (List<Version>, Loader) {
  var rng = random.new(seed), versions = List<Version>(), loader = Loader.new()
  for given in 0..1 + rng.below(3) {
    is_folder = rng.below(4) > 0
    top = "saved/p{9 - given}"
    for at in 0..if is_folder { 1 + rng.below(6) } else { 1 } {
      (soa, serial) = soa_forms[rng.below(soa_forms.size)]
      version = Version {
        given,
        path: if is_folder { "{top}/f{rng.below(10)}{at}" } else { top },
        apex: if rng.below(4) == 0 { "b." } else { "a." },
        serial,
        host_count: rng.below(3),
        is_broken: rng.below(6) == 0,
      }

      // Neither a repeat nor a record outside the zone counts.
      var text = "$ORIGIN {version.apex}\n@ SOA {soa}\n@ TXT {version.path}\n"
      text.add("@ TXT {version.path}\nout. TXT a\n".repeat(rng.below(3)))
      for host in 0..version.host_count { text.add("h{host} A 192.0.2.1\n") }
      if version.is_broken { text.add("www A oops\n") }
      write(version.path, text)
      versions.push(version)
    }

    loader.add_path("saved/p{9 - given}")
  }

  (versions, loader)
}

fn best_of(versions: [Version], apex: Str) -> Text? {
  usable = versions.filter(each => each.apex == apex and not each.is_broken)
  usable.min_by(each => (each.given, -each.serial, -each.host_count, each.path[..]))?.path
}

test "a zone comes from its earliest PATH, and there by serial, then records, then name" (
  seed: u32,
) {
  (versions, loader) = load_versions(seed)
  for written in ["a.", "b."] {
    apex = names.parse(written)
    used = loader.zones.by_apex.get(apex).map(zone => zone.records_of(apex, records.txt)[0].value())
    expect used == best_of(versions, written)
  }
}

test "the screen says which files failed, which were passed over, and which one answers" (
  seed: u32,
) {
  (versions, loader) = load_versions(seed)
  var rig = Rig.new(loader, size: (120, 20)), pages = List<Text>()
  for _ in versions {
    pages.push(rig.press(if pages.is_empty() { "5" } else { "j" }))
  }

  var failed = 0, passed = 0
  for version in versions {
    page = pages.first_where(each => each.contains("╭ {version.path} ")) else panic("it has a page")
    used = best_of(versions, version.apex)
    if version.is_broken {
      failed += 1
      expect page.contains("│ NOT LOADED: ")
    } else if used is some(other) and other != version.path {
      passed += 1
      expect page.contains("│ PASSED OVER: the zone {version.apex} comes from {other} ")
    } else {
      expect page.contains("│ LOADED: ")
      answer = rig.press("/{version.apex} TXT\r")
      expect answer.contains("TXT   {version.path} ")
      expect answer.contains("In the zone {version.apex} from {version.path} ")
    }
  }

  expected = match (failed, passed) {
    (0, 0) => none
    (0, 1) => some("1 file was passed over")
    (0, _) => some("{passed} files were passed over")
    (1, _) => some("1 file couldn't be loaded")
    else => some("{failed} files couldn't be loaded")
  }

  expect pages[0].lines()
      .filter_map(line => line.trim().strip_suffix(". Press 5 to see why."))
      .first()
    == expected
}
