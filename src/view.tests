import ./faults { Filter }
import ./helpers { soa }
import ./load { Loader }
import ./model { dotted }
import ./question { Question }
import ./records
import ./rig { Rig, listed, rig_of, sample_loader, top_line }

const down = "\x1b[B"
const right = "\x1b[C"
const left = "\x1b[D"

test "browsing starts at the top, and marks which zones were loaded" {
  var rig = Rig.new()
  screen = rig.press("")
  expect screen.contains("▸ example  not loaded") and screen.contains("▸ test  zone")
}

test "the selected name is explained on the way down, and on the way back" {
  var rig = Rig.new()
  expect rig.press(down).contains("UNKNOWN: the zone example. wasn't loaded.")
  expect rig.press("{down}{right}jjj").contains("ANSWER: shop.test. has 1 record.")
  expect rig.press("\r").contains("↓ * has 1 A record")
  expect rig.press("jj").contains("ALIAS LOOP")

  // Nothing lies beneath this name.
  expect rig.press(right).contains("help.shop.test. A")
  expect rig.press(left).contains("shop.test. A") and rig.app.row() == 4
  expect rig.press("hhh").contains("NODATA): . has no A record")
}

test "a typed name is explained, and the list moves as near to it as it can" {
  var rig = Rig.new()
  expect rig.press("/WWW.shop.test\r").contains("203.0.113.80")
  expect "{rig.app.name_in_row(rig.atlas, rig.app.row())}" == "www.shop.test."

  expect rig.press("/q.eu.shop.test\r").contains("NO SUCH NAME") and not rig.session.has_quit()
  expect "{rig.app.name_in_row(rig.atlas, rig.app.row())}" == "eu.shop.test."

  expect rig.press("/nowhere\r").contains("nowhere. doesn't exist") and rig.app.row() == 0
}

test "a mistake in the prompt can be mended or canceled" {
  var rig = Rig.new()
  expect rig.press("/shop.test mxx\r").contains("\"mxx\" isn't a type")
  expect rig.press("\x7f\r").contains("MX    10 mail.shop.test.")
  expect not rig.press("/abc\x1b").contains("Look up a name") and rig.app.kind == records.mx
}

test "t steps through the types, and keeps the name" {
  var rig = Rig.new()
  expect rig.press("/any.shop.test\rt").contains("any.shop.test. has no AAAA record")
  expect rig.press("TT").contains("any.shop.test. DNAME")
  expect rig.press("/any.shop.test caa\rt").contains("any.shop.test. A ")
}

test "a filter lists its faults, and Enter goes to one" {
  var rig = Rig.new()
  expect rig.press("").contains("2 Loops (2)")
  expect rig.press("2j")
    .contains("A lookup can't follow the aliases from support.shop.test. to an answer.")
  expect rig.press("1").contains("▸ test  zone")
  expect rig.press("2\r").contains("ALIAS LOOP") and rig.app.tab == :names
  expect "{rig.app.name_in_row(rig.atlas, rig.app.row())}" == "support.shop.test."
}

test "missing addresses have a filter, which looks the server up" {
  var rig = Rig.new()
  expect rig.press("3").contains("no glue: ns.bakery.test.")
  expect rig.press("j").contains("NO SUCH NAME (NXDOMAIN): ns3.cdn.test.")
}

test "disagreements have a filter, which shows both sides" {
  var rig = Rig.new()
  screen = rig.press("4")
  expect screen.contains("4 Disagreements (3)") and screen.contains("glue differs: ns1.shop.test.")
  expect screen.contains("NS    ns2.shop.test.") and screen.contains("NS    ns3.cdn.test.")
  expect rig.press("j").contains("test. has the glue 198.51.100.1 for ns1.shop.test.")
}

test "a name's page warns of the faults in the zones on its way, and of no others" {
  var rig = Rig.new()
  screen = rig.press("/www.bakery.test\r")
  expect screen.contains("! ns.bakery.test., a name server") and not screen.contains("disagree on")
  expect rig.press("/www.shop.test\r").contains("! test. and shop.test. disagree")
  expect not rig.press("/ns.cdn.test\r").contains("Faults on the way")
}

test "a page warns of the faults in a zone that an alias leads into" {
  var loader = sample_loader()
  loader.add_contents("example.zone", "@ SOA ns admin 1 2 3 4 5\nwww CNAME www.bakery.test.")
  var rig = Rig.new(loader)
  expect rig.press("/www.example\r").contains("! ns.bakery.test., a name server")
}

test "a page warns of stale glue for its zone's server, though that's named in another zone" {
  var loader = Loader.new()
  loader.add_contents("com", "{soa}\na NS ns.a\nb NS ns.a\nns.a A 192.0.2.1")
  loader.add_contents("a.com", "{soa}\n@ NS ns\nns A 192.0.2.2")
  loader.add_contents(
    "b.com",
    "{soa}\n@ NS ns.a.com.\nwww CNAME @\n@ A 192.0.2.80\nto CNAME a.com.",
  )

  var rig = Rig.new(loader)
  screen = rig.press("/{each("www.b.com", "a.com", "to.b.com")}\r")
  expect screen.count("! com. has the glue 192.0.2.1 for ns.a.com.") == 1
  expect not rig.press("/com\r").contains("Faults on the way")
}

test "an empty filter says so" {
  var loader = Loader.new()
  loader.add_contents("com.zone", "@ SOA ns admin 1 2 3 4 5")
  var rig = Rig.new(loader)
  expect rig.press("2jk\r").contains("None were found")
}

test "the top line shortens its longest titles to fit, and keeps each key and count" {
  (columns, expected) = each(
    (
      90,
      "1 Names  2 Loops (2)  3 Addresses (2)  4 Disagreements (3)  5 Files (4)  6 Dead ends (0)",
    ),
    (89, "1 Names  2 Loops (2)  3 Addresses (2)  4 Disagreemen… (3)  5 Files (4)  6 Dead ends (0)"),
    (80, "1 Names  2 Loops (2)  3 Addres… (2)  4 Disagr… (3)  5 Files (4)  6 Dead e… (0)"),
    (38, "1  2 (2)  3 (2)  4 (3)  5 (4)  6 (0)"),
  )

  var rig = Rig.new(size: (columns, 24))
  expect top_line(rig.press("")) == expected
}

test "a digit goes to its tab, however small the screen is" {
  var rig = Rig.new(size: each((0, 0), (1, 1), (10, 5), (80, 24)))
  _ = rig.press("5")
  expect rig.app.tab == :files
  _ = rig.press("4")
  expect rig.app.tab == :filter(:disagreements)
  _ = rig.press("6")
  expect rig.app.tab == :filter(:dead_ends)
}

expect Filter.all.all(filter => tabs.has(:filter(filter)))

test "a click on a shortened title goes to its tab" {
  var rig = Rig.new(size: (80, 24))
  _ = rig.press("")
  _ = rig.press("\x1b[<0;70;1M\x1b[<0;70;1m")
  expect rig.app.tab == :filter(:dead_ends)
}

test "at 80 columns, counts of up to seven digits all fit" {
  count = Size(10.pow(each(1..=7)) - 1)
  headings = tabs.map(tab => Heading {
    title: "Disagreements",
    count: if tab is :names { none } else { count },
    is_alarming: false,
  })

  line = fitted_labels(headings, 80).join("")
  expect line.char_count() <= 80 and line.count("({count})") == 5
}

test "a long explanation scrolls, and the next starts at its top" {
  var rig = Rig.new(size: (120, 10))
  expect rig.press("jjljjj\t\x1b[F").contains("v=spf1")
  expect rig.press("\tk").contains("NODATA): nic.test.")
}

test "a file that was refused is never out of sight" {
  var loader = sample_loader()
  loader.add_contents("bad.zone", "oops")
  var rig = Rig.new(loader)
  expect rig.press("").contains("1 file couldn't be loaded. Press 5")
  expect rig.press("5\r").contains("NOT LOADED: line 1: the record has no type")
}

test "every zone on every way down is named with its own file" (seed: u32) {
  world = model.random_world(seed)
  if world.apexes.is_empty() { return }

  var loader = Loader.new(), pages = List<Frozen<explain.Page>>()
  for apex in world.apexes { loader.add_contents("saved/{apex}db", world.file(apex)) }
  var rig = Rig.new(loader)
  for written in model.all_names() {
    rig.app.open(rig.atlas, Question { name: helpers.name(dotted(written)), kind: records.a })
    pages.push(rig.app.page)
  }

  for filter in Filter.all {
    rig.app.switch_to(rig.atlas, :filter(filter))
    pages.push(rig.app.page)
  }

  said = pages.flat_map(page => page.lines.map(line => line.text))
  true_lines = world.apexes.map(apex => "In the zone {dotted(apex)} from saved/{apex}db")
  for line in said.filter(each => each.starts_with("In the zone")) { expect true_lines.has(line) }
}

test "a loaded file shows what was guessed, and Enter goes to its zone" {
  var loader = Loader.new()
  loader.add_contents("saved/db.com", "@ SOA ns admin 1 2 3 4 5")
  var rig = Rig.new(loader)
  expect rig.press("5").contains("so com. was taken from the file's name")
  expect rig.press("\r").contains("com. A") and rig.app.tab == :names
}

test "an export whose SOA's name has no last dot gives its answers, and its page says so" {
  var loader = Loader.new()
  loader.add_contents(each("export (1).txt", "example.com.txt"), helpers.export)

  var rig = Rig.new(loader)
  screen = rig.press("5")
  expect screen.contains("LOADED: 3 records of the zone example.com. ")
  expect screen.contains("The SOA's name has no last dot, so it was taken as example.com. ")
  expect not screen.contains("the file's name")
  expect rig.press("/www.example.com\r").contains("192.0.2.3")
  expect rig.press("/mail.example.com\r").contains("192.0.2.2")
}

test "generated names exist, and keep a wildcard from answering" {
  text = [
    "$ORIGIN a.test.",
    "@ 60 IN SOA ns1.example.com. h.example.com. 1 2 3 4 5",
    "* A 192.0.2.99",
    "$GENERATE 1-10/4 h$.lab A 192.0.2.$",
    `$GENERATE 10-11 m${-10,3} 300 IN MX "$ x${0,2,x}"`,
  ]

  var loader = Loader.new()
  loader.add_contents("any", text.join("\n"))
  var rig = Rig.new(loader)
  expect rig.press("5").contains("LOADED: 7 records")
  expect rig.press("/h9.lab.a.test\r").contains("A     192.0.2.9 ")
  expect rig.press("/h10.lab.a.test\r").contains("NO SUCH NAME")
  expect rig.press("/lab.a.test\r").contains("NO SUCH TYPE")
  expect rig.press("/m002.a.test\r").contains("A     192.0.2.99 ")
  expect rig.press("/m001.a.test MX\r").contains("MX    11 x0b.a.test.  (TTL 300)")
}

test "a missing last dot is a dead end, whose page explains the target" {
  var rig = rig_of(["a.test.|www CNAME host.example.net|@ MX 10 mail.a.test|mail A 192.0.2.2"])
  screen = rig.press("6")
  expect top_line(screen)
    == "1 Names  2 Loops (0)  3 Addresses (0)  4 Disagreements (0)  5 Files (1)  6 Dead ends (2)"
  expect listed(screen) == [
    "a.test.",
    "MX no such name: mail.a.test.a.test.",
    "www.a.test.",
    "CNAME no such name: host.example.net.a.test.",
  ]

  expect screen.contains("MX record of a.test. points at mail.a.test.a.test., which doesn't exist.")
  expect screen.contains("NO SUCH NAME (NXDOMAIN): mail.a.test.a.test. doesn't exist.")
  expect screen.contains("There's no wildcard *.a.test. to stand in.")

  opened = rig.press("\r")
  expect rig.app.page.title == "a.test. MX" and opened.contains("ANSWER: a.test. has 1 record.")
  expect not opened.contains("Faults on the way")
  expect rig.press("6j\r").contains("ANSWER") and rig.app.page.title == "www.a.test. CNAME"
}

test "a dead end's page names the alias on the way, and Enter opens its record" {
  var rig = rig_of([`a.test.|_sip._tcp SRV 0 0 5060 voip|voip CNAME note|note TXT "x"`], (240, 40))
  expect listed(rig.press("6")) == ["_sip._tcp.a.test.", "SRV no address: note.a.test."]
  expect rig.app.page.lines[0].text
    == "The SRV record of _sip._tcp.a.test. points at voip.a.test., whose aliases come to note.a.test., which has no A or AAAA record."
  expect rig.press("\r").contains("│ ANSWER: ") and rig.app.page.title == "_sip._tcp.a.test. SRV"
}

test "dead ends that read the same are one row, and a name's rows are in order of their text" {
  exchangers = each(
    "@ MX 10 note|@ MX 20 note|@ MX 30 six|@ MX 40 gone",
    "@ MX 40 gone|@ MX 30 six|@ MX 20 note|@ MX 10 dkim",
  )

  var rig = rig_of([`a.test.|note TXT "x"|six AAAA 2001:db8::1|dkim CNAME note|` + exchangers])
  screen = rig.press("6")
  expect listed(screen)
    == ["a.test.", "MX no address: note.a.test.", "a.test.", "MX no such name: gone.a.test."]
  expect screen.contains("note.a.test., which has no A or AAAA record.")
}

test "each record that leads to a missing name is a dead end, until that name exists" {
  zone = "a.test.|one CNAME two|two CNAME gone|sip SRV 0 0 5060 one"
  var rig = rig_of([zone])
  expect listed(rig.press("6")) == [
    "one.a.test.",
    "CNAME no such name: gone.a.test.",
    "sip.a.test.",
    "SRV no such name: gone.a.test.",
    "two.a.test.",
    "CNAME no such name: gone.a.test.",
  ]

  expect rig.press("j").contains("Looking up one.a.test. A")
  expect rig.press("\r").contains("SRV   0 0 5060 one.a.test.")

  rig = rig_of(["{zone}|gone A 192.0.2.1"])
  screen = rig.press("6\r")
  expect screen.contains("6 Dead ends (0)") and screen.contains("None were found")
}

test "dead ends are in order of their names from the top, whatever their text" {
  var rig = rig_of(["test.|b CNAME x|z.a MX 1 x|a SRV 1 2 3 x|a MX 1 y"])
  expect listed(rig.press("6")).chunks(2).map(row => "{row[0]} {row[1].cut(' ').0}")
    == ["a.test. MX", "a.test. SRV", "z.a.test. MX", "b.test. CNAME"]
}

test "a target is looked up from the top, through every loaded zone" {
  var rig = rig_of([
    "a.test.|@ NS ns.test.|@ MX 10 mail.test.|host A 192.0.2.2|www CNAME gone.test.",
    "test.|a NS ns|ns A 192.0.2.1|mail CNAME host.a",
  ])

  expect listed(rig.press("6")) == ["www.a.test.", "CNAME no such name: gone.test."]
}

fn rig_with_leftovers(handoff: Str) -> Rig {
  rig_of([
    "a.test.|www.lab CNAME host.lab|host.lab A 192.0.2.1|@ MX 1 mail.lab|{handoff}",
    "lab.a.test.|www CNAME old|x NS ns.example.",
    "x.lab.a.test.|@ NS ns.example.|p CNAME q",
  ])
}

test "a zone that isn't handed off to has no dead ends, and nor has one that it hands off to" {
  var rig = rig_with_leftovers("")
  expect listed(rig.press("6")) == ["a.test.", "MX no such name: mail.lab.a.test."]
  expect listed(rig.press("4")) == ["lab.a.test.", "not handed off"]

  rig = rig_with_leftovers("lab NS ns.example.")
  expect listed(rig.press("6")) == [
    "a.test.",
    "MX no such name: mail.lab.a.test.",
    "www.lab.a.test.",
    "CNAME no such name: old.lab.a.test.",
    "p.x.lab.a.test.",
    "CNAME no such name: q.x.lab.a.test.",
  ]
}

test "neither no service nor a loop is a dead end" {
  var rig = rig_of([".|a MX 0 .|b SRV 0 0 0 .|p CNAME q|q CNAME p|m MX 10 p"])
  screen = rig.press("6")
  expect screen.contains("2 Loops (2)") and screen.contains("6 Dead ends (0)")
}

test "a dead end beyond a zone that wasn't loaded is explained only as a condition" {
  var rig = rig_of([".|test NS ns.org.", "a.test.|www CNAME gone"])
  screen = rig.press("6")
  expect screen.contains("UNKNOWN: the zone test. wasn't loaded.")
  expect screen.contains("  NO SUCH NAME (NXDOMAIN): gone.a.test.")
}

test "a narrow list still gives the name that a dead end came to" {
  var rig = rig_of(["a.test.|$GENERATE 1-50 c$ CNAME c$\{1}"], (80, 24))
  expect listed(rig.press("6"))[..3] == ["c1.a.test.", "CNAME no such name:", "c51.a.test."]
  expect listed(rig.press("\x1b[F")).last_items(3)
    == ["c9.a.test.", "CNAME no such name:", "c51.a.test."]
}

test "the list says what each name has, and Backspace goes up" {
  hosts = "www A 192.0.2.1|www AAAA 2001:db8::1|www A 192.0.2.2"
  var rig = rig_of(["a.test.|{hosts}|x.lab TXT hi|sub NS ns.example."])
  expect listed(rig.press("/www.a.test\r"))
    == ["a.test.  zone", "▸ lab", "sub  not loaded", "www  A AAAA"]
  expect listed(rig.press("\x7f")) == ["test.", "▸ a  zone"] and rig.app.page.title == "a.test. A"

  screen = rig.press("/b.example\r")
  expect screen.contains("│ UNKNOWN: ") and screen.contains("There's no loaded zone to ask.")
}

test "Page Down, End and Home move through a long list" {
  var rig = rig_of(["a.test.|$GENERATE 100-199 h$ A 192.0.2.1"], (100, 24))
  expect rig.press("/h100.a.test\r").contains("╭ h100.a.test. A ")
  expect rig.press("\x1b[6~").contains("╭ h119.a.test. A ")
  expect rig.press("\x1b[F").contains("╭ h199.a.test. A ")
  expect rig.press("\x1b[H").contains("╭ a.test. A ")
}

test "two dollar signs in a $GENERATE are shown as one" {
  var rig = rig_of(["a.test.|$GENERATE 1-1 h$ TXT a$$b$"])
  expect rig.press("/h1.a.test TXT\r").contains("TXT   a$b1 ")
}

test "no keys or clicks can break the screen, at any size" (
  choices: List<u8>,
  columns: u8,
  rows: u8,
) {
  var loader = sample_loader()
  loader.add_contents("example", "{soa}\n@ MX 1 gone\n@ MX 2 @\nwww CNAME gone")
  var rig = Rig.new(if rows < 128 { sample_loader() } else { loader }, (columns, rows % 50))
  _ = rig.press("")
  for choice in choices.first_items(60) {
    events = rig.session.active_events()
    rig.session.send_event(events[choice % events.size])
    _ = rig.press("")
    expect rig.app.row() < max(rig.app.row_count(rig.atlas), 1)  // A filter may be empty.

    // No key leaves the answer to an earlier question on the screen.
    if rig.app.tab is :names {
      var fresh = explain.Page.new("{rig.app.asked} {rig.app.kind.mnemonic()}")
      fresh.explain(rig.atlas.zones, rig.app.asked, rig.app.kind, rig.atlas.warnings)
      expect rig.app.page.title == fresh.title and rig.app.page.lines == fresh.lines
    }
  }
}
