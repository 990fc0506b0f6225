// Saved transfers: the files by themselves, then included ones, and then what the screen says.
import system { FakeDisk }
import ./helpers { refusal_of, soa, write }
import ./includes { verdict_on }
import ./load { Loader }
import ./model
import ./rig { Rig }
import ./scribe
import ./zone_file { listing, parse }

with Fs, Disk, FileInfo, FileControl = FakeDisk.new()

// The pieces of a transfer of example.com., as dig prints it.
pub const dig_heading = "; <<>> DiG 9.18.24 <<>> @ns1.example.com example.com AXFR\n"
pub const dig_soa = "example.com. 3600 IN SOA ns1.example.com. h.example.com. 1 2 3 4 5\n"

const dig_part =
  "{dig_soa}example.com. 3600 IN NS ns1.example.com.\nmail.example.com. 3600 IN A 192.0.2.2\n"

const dig_rest = "ns1.example.com. 3600 IN A 192.0.2.1\nwww.example.com. 3600 IN A 192.0.2.3\n"

const size_of_one = ";; XFR size: 1 records (messages 1, bytes 90)\n"

fn unfinished_at(line: Int) -> Mistake {
  Mistake { line, message: "the transfer didn't finish, so names may be missing" }
}

fn only_soa_at(line: Int) -> Mistake {
  Mistake { line, message: "the transfer has only an SOA, so names may be missing" }
}

test "a transfer that was signed with a key loads as dig prints it" {
  text = """
    ; <<>> DiG 9.18.24 <<>> -k transfer.key @192.0.2.1 example. AXFR
    ;; global options: +cmd
    example.  3600 IN SOA ns.example. admin.example. 1 2 3 4 5
    example.  3600 IN NS ns.example.
    transfer. 0 ANY TSIG hmac-sha256. 1799500000 300 32 q83vEjRWeJCrze8SNFZ4kA== 4711 NOERROR 0
    ns.example. 3600 IN A 192.0.2.1
    example.  3600 IN SOA ns.example. admin.example. 1 2 3 4 5
    transfer. 0 ANY TSIG hmac-sha256. 1799500000 300 32 kKvN7xI0VniQq83vEjRWeA== 4711 NOERROR 0
    ;; XFR size: 4 records (messages 2, bytes 350)
    """

  expect listing(text) == ["example. 3600 NS ns.example.", "ns.example. 3600 A 192.0.2.1"]
  expect parse("any", text).remarks.is_empty()
}

test "a file needs no closing SOA if dig gave its size, or if it isn't dig's" {
  size = ";; XFR size: 6 records (messages 1, bytes 200)"
  expect parse("any", "{dig_heading}{dig_part}{dig_rest}{size}").record_count == 5
  expect parse("any", dig_part).record_count == 3
}

test "one SOA loads if it's repeated, has another record after it, or has no heading" {
  expect parse("any", "{dig_heading}{dig_soa}{dig_soa}{size_of_one}").record_count == 1
  expect parse("any", "{dig_heading}{dig_soa}www 60 IN A 192.0.2.1\n{size_of_one}").record_count
    == 2
  expect parse("any", "{dig_soa}{size_of_one}").record_count == 1
}

test "one SOA loads if dig counted more, as it does for a whole transfer with +onesoa" {
  expect parse("any", "{dig_heading}{dig_soa};; XFR size: {each(2, 10)} records").record_count == 1
}

test "a complete transfer loads, whichever of its SOA lines lack the dot" {
  (first, last) = each(("", ""), (".", ""), ("", "."))
  rest = "SOA ns admin 1 2 3 4 5"
  (top, bottom) = ("{dig_heading}a.test{first} {rest}\n", "a.test{last} {rest}")
  read = parse("any", "{top}www A 192.0.2.3\n{bottom}")
  expect read.record_count == 2
  expect read.remarks == ["The SOA's name has no last dot, so it was taken as a.test."]
  expect refusal_of("{top}www.a.test A 192.0.2.3\n{bottom}")?.line == 3
}

test "wherever a transfer is cut, the file is refused or has every record" (seed: u32) {
  world = model.random_world(seed)
  for apex in world.apexes {
    text = scribe.transfer_of(world, apex, seed).join("")
    count = world.facts.count(fact => fact.apex == apex)
    expect parse("any", text).record_count == count
    for size in 0..text.size {
      read = parse("any", text[..size]) catch _ { continue }
      expect read.record_count == count
    }
  }
}

test "a transfer is refused at the line that says it failed, or else at its heading" (seed: u32) {
  world = model.random_world(seed)
  (top, heading) = [("", 1), ("\u{feff}", 1), ("\n", 2), ("; saved\r\n\r\n", 3)][seed % 4]
  failure = "; Transfer failed.\n"
  size = ";; XFR size: 1 records\n"
  for apex in world.apexes {
    lines = scribe.transfer_of(world, apex, seed)
    for at in 1..=lines.size {
      (before, after) = ("{top}{lines[..at].join("")}", lines[at..].join(""))
      expect refusal_of("{before}{failure}{after}{failure}{size}") == unfinished_at(heading + at)

      soa_count = before.count("SOA")
      expect refusal_of(before) == if soa_count == 2 { none } else { unfinished_at(heading) }
      if soa_count == 0 { continue }

      has_only_soa = before.count("\tIN\t") == 1
      expect refusal_of("{before}{size}") == if has_only_soa { only_soa_at(heading) } else { none }
    }
  }
}

test "a closing SOA has to be the last record, and the same SOA" {
  last = each("ftp A 192.0.2.4", "example.com. NS ns1", "other. A 192.0.2.4", "x NSEC3 1 0 0 -")
  expect refusal_of("{dig_heading}{dig_part}{dig_soa}{last}") == unfinished_at(1)
  expect refusal_of("{dig_heading}{dig_part}@ SOA ns1 h 2 2 3 4 5") is not none
  expect refusal_of("{dig_heading}{dig_part}@ 9 SOA NS1 h 1 2 3 4 5\n$TTL 1\n; end") is none
}

test "dig's words count only at the start of a line" {
  before = each(" ", ";", "a TXT b ")
  expect refusal_of("{dig_part}{before}{each("; Transfer failed.", dig_heading)}") is none
  expect refusal_of("{dig_heading}{dig_part}{before};; XFR size: 3") == unfinished_at(1)
}

test "an included transfer has to finish by itself" {
  write("copy/whole", "{dig_heading}{dig_part}{dig_soa}")
  write("copy/cut", "{dig_heading}{dig_soa}")
  expect verdict_on("$INCLUDE whole\nftp A 192.0.2.4") == "accepted"
  expect verdict_on("{dig_soa}$INCLUDE cut\n{dig_soa};; XFR size: 2")
    == "2: in copy/cut: line 1: the transfer didn't finish, so names may be missing"
}

test "an included transfer that has only an SOA refuses the zone" {
  write("copy/ixfr", "{dig_heading}{dig_soa};; XFR size: 1 records")
  expect verdict_on("\n$INCLUDE ixfr\nftp A 192.0.2.4")
    == "2: in copy/ixfr: line 1: the transfer has only an SOA, so names may be missing"
}

test "a transfer that failed leaves its zone unknown, and no server is blamed" {
  (heading, line) = each((dig_heading, 5), ("", 4))
  var loader = Loader.new()
  loader.add_contents("saved", "{heading}{dig_part}; Transfer failed.\n")
  loader.add_contents("com", "@ SOA . . 1 2 3 4 5\nexample NS ns1.example\nns1.example A 192.0.2.1")

  var rig = Rig.new(loader, size: (160, 40))
  screen = rig.press("/{each("www", "mail")}.example.com\r")
  expect screen.contains("UNKNOWN: the zone example.com. wasn't loaded.")
  expect screen.contains("2 Loops (0)  3 Addresses (0)  4 Disagreements (0)")
  expect rig.press("5")
    .contains("NOT LOADED: line {line}: the transfer didn't finish, so names may be missing")
}

test "an IXFR that had nothing to send leaves its zone unknown" {
  transfer = """
    ; <<>> DiG 9.18.24 <<>> @ns1.example.com a.test IXFR=1
    a.test. 60 IN SOA ns1.example.com. h.example.com. 1 2 3 4 5
    ;; XFR size: 1 records (messages 1, bytes 90)
    """

  var loader = Loader.new()
  loader.add_contents("saved", transfer)
  loader.add_contents("test", "$ORIGIN test.\n{soa}\na NS ns.example.")

  var rig = Rig.new(loader, size: (160, 40))
  expect rig.press("/www.a.test\r").contains("UNKNOWN: the zone a.test. wasn't loaded.")
  expect rig.press("5")
    .contains("NOT LOADED: line 1: the transfer has only an SOA, so names may be missing")
}

test "a transfer that broke off doesn't keep out a complete one" {
  var loader = Loader.new()
  loader.add_contents("1", "{dig_heading}{dig_part}")
  loader.add_contents("2", "{dig_heading}{dig_part}{dig_rest}{dig_soa}")

  var rig = Rig.new(loader)
  expect rig.press("5").contains("NOT LOADED: line 1: the transfer didn't finish")
  expect rig.press("j").contains("LOADED: 5 records")
  screen = rig.press("/www.example.com\r")
  expect screen.contains("ANSWER: www.example.com. has 1 record.") and screen.contains("192.0.2.3")
}
