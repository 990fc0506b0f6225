import random
import system { FakeDisk }
import ./assembly { ZoneFile }
import ./entries { Mistake }
import ./helpers { head, refusal_of, write }
import ./model
import ./scribe
import ./zone_file

with Fs, Disk, FileInfo, FileControl = FakeDisk.new()

// Saves the text as the file main, and fetches what it includes.
fn files_for(text: Str) -> Files {
  write("copy/main", text)
  root = Root.open("copy") catch e { panic("{e}") }
  fetch(root, text)
}

fn read(text: Str, file_name: Str = "any") -> ZoneFile {
  zone_file.parse(file_name, text, files_for(text))
}

// Returns "accepted", or else the line that's blamed and why.
pub fn verdict_on(text: Str) -> Text {
  mistake = refusal_of(text, files_for(text)) else return "accepted"
  "{mistake.line}: {mistake.message}"
}

fn expect_same(text: Str, written: Str) {
  expect read(text).zone.nodes == zone_file.parse("any", written).zone.nodes
}

test "an included file inherits everything, and leaves only its TTL" {
  write("copy/my hosts", " TXT b\npc TXT c\n$TTL 5\n$ORIGIN x\ny TXT d")
  (origin, under) = each(("", ""), ("lab", ".lab"), ("lab.a.test.", ".lab"))
  expect_same(
    "{head}www 9 TXT a\n$include \"my hosts\" {origin} ; note\n TXT e\nmail TXT f",
    "{head}www 9 TXT a\n TXT b\npc{under} TXT c\n$TTL 5\ny.x{under} TXT d\nwww TXT e\nmail TXT f",
  )
}

test "a file may be included many times, and is listed once" {
  write("copy/a", "$INCLUDE b\n$INCLUDE /b x")
  write("copy/b", "$GENERATE 1-1 h$ TXT a")
  text = "{head}$INCLUDE a\n$INCLUDE a y"
  expect_same(text, "{head}h1 TXT a\nh1.x TXT a\nh1.y TXT a\nh1.x.y TXT a")
  expect read(text).included == ["copy/a", "copy/b"] and read(text).remarks.is_empty()
}

test "a mistake in an included file is blamed on that file and line" {
  line = each(
    "y A 192.0.2.400",
    "y TXT (",
    "@ CNAME b",
    "@ SOA ns1.example.com. h.example.com. 2 2 3 4 5",
    " key A 192.0.2.1",
    "$GENERATE 2-1 h TXT a",
    "$INCLUDE gone",
    "; Transfer failed.",
  )

  write("copy/outer", "$INCLUDE hosts")
  write("copy/hosts", "pc TXT a\n{line}")
  expect verdict_on("{head}$INCLUDE {each("hosts", "outer")}")
    .starts_with("3: in copy/hosts: line 2: ")
}

test "a mistake after an $INCLUDE is the including file's" {
  write("copy/hosts", "pc TXT a")
  expect verdict_on("{head}$INCLUDE hosts\nwww A x") == `4: "x" isn't an IPv4 address`
  expect verdict_on("$INCLUDE hosts\n TXT a")
    == "2: the first record is indented, so it has no name"
}

test "a directive of any other form refuses the zone" {
  write("copy/hosts", "pc TXT a")
  line = each("", "hosts a b", `"hosts"a`, `""`, "hosts a..b", `hosts "a"`)
  expect read("{head}$INCLUDE {line}") fails Mistake { line: 3, .. }
  expect read("{head} $INCLUDE hosts") fails Mistake { line: 3, .. }
  expect verdict_on("{head}$INCLUDE gone") == "3: copy/gone can't be read: no such file or folder"
}

test "a file can't include itself, however that's spelled" {
  write("copy/a", "$INCLUDE {each("a", "./a", "b", "main")}")
  write("copy/b", "$INCLUDE /./a")
  expect verdict_on("{head}$INCLUDE a").ends_with("includes itself")
}

test "a zone may have 1,000 inclusions, in a row or one inside another" {
  count = each(1000, 1001)
  for at in 1..count { write("copy/chain{at}", "$INCLUDE chain{at + 1}") }
  for at in 1..=count { write("copy/row{at}", "") }
  write("copy/chain{count}", "")
  text = each(
    "$INCLUDE chain1",
    "$INCLUDE row1\n".repeat(count),
    List.filled_by(count, at => "$INCLUDE row{at + 1}").join("\n"),
  )

  expect verdict_on("{text}\n{head}")
    .ends_with(if count == 1000 { "accepted" } else { "the zone has over 1,000 inclusions" })
}

test "files that each include the next twice are refused without delay" {
  for at in 0..60 { write("copy/f{at}", "$INCLUDE f{at + 1}\n".repeat(2)) }
  write("copy/f60", "")
  expect verdict_on("$INCLUDE f0\n{head}").ends_with("over 1,000 inclusions")
}

test "an included record that's outside the zone gets a remark that names its file" {
  write("copy/hosts", "\npc TXT a")
  expect read("{head}$INCLUDE hosts other.").remarks
    == ["Line 2 of copy/hosts is ignored, because pc.other. is outside the zone."]
}

test "with no $ORIGIN, the SOA's name is the origin even if it's included" {
  write("copy/soa", "a.test{each("", ".")} SOA . . 1 2 3 4 5")
  write("copy/hosts", "$ORIGIN x.a.test.\ny TXT b")
  expect_same(
    "www TXT a\n$INCLUDE hosts\n$INCLUDE soa\nmail TXT c",
    "a.test. SOA . . 1 2 3 4 5\nwww TXT a\ny.x TXT b\nmail TXT c",
  )
}

test "a mistake that's only seen in the whole zone doesn't hide the SOA's name" {
  write("copy/cut", "; Transfer failed.")
  (line, refusal) = each(
    ("$INCLUDE cut", "2: in copy/cut: line 1: the transfer didn't finish, so names may be missing"),
    ("$GENERATE 255-256 h$ A 192.0.2.$", `2: "192.0.2.256" isn't an IPv4 address`),
    ("$GENERATE 0-1000000 h$ TXT a", "2: the zone has over 1,000,000 generated records"),
  )

  // The file's name is no origin, so without the SOA's the first line would be blamed.
  expect read("www TXT a\n{line}\na.test. SOA . . 1 2 3 4 5", "a..b") fails Mistake {
    line: at,
    message,
  } and "{at}: {message}" == refusal
}

test "an origin that's guessed in an included file is remarked on once" {
  write("copy/soa", "@ SOA . . 1 2 3 4 5")
  expect read("$INCLUDE soa\nwww TXT a", "a.test.zone").remarks
    == ["It has no $ORIGIN, so a.test. was taken from the file's name."]
}

test "an export's doubtful names are refused wherever no origin was given" {
  write("copy/hosts", "ftp.example.com TXT a")
  expect verdict_on("{helpers.export}\n$INCLUDE hosts").starts_with("4: in copy/hosts: line 1:")
  expect verdict_on("{helpers.export}\n$INCLUDE hosts @") == "accepted"
  expect verdict_on("{helpers.export}\n$INCLUDE hosts @\nexample.com TXT a").starts_with("5:")
}

test "a zone reads the same when its end is moved into files that include one another" (seed: u32) {
  world = model.random_world(seed)
  var rng = random.new(seed)
  for apex in world.apexes {
    written = scribe.draft_of(world, apex, seed).entries
    var text = ""
    for at, entry in reverse written {
      if rng.below(3) == 0 {
        write("copy/part{at}", text)
        text = "$INCLUDE part{at}"
      }

      text = "{entry}{text}"
    }

    expect_same(text, written.join(""))
  }
}
