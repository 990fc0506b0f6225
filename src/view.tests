import ./helpers { soa }
import ./load { Loader }
import ./model { dotted }
import ./question { Question }
import ./records
import ./rig { Rig, listed, rig_of, sample_loader, top_line }

const down = "\x1b[B"
const right = "\x1b[C"
const left = "\x1b[D"

test "browsing starts at the top, and marks which zones were loaded" {
  var rig = Rig.new()
  screen = rig.press("")
  expect screen.contains("▸ example  not loaded") and screen.contains("▸ test  zone")
}

test "the selected name is explained on the way down, and on the way back" {
  var rig = Rig.new()
  expect rig.press(down).contains("UNKNOWN: the zone example. wasn't loaded.")
  expect rig.press("{down}{right}jjj").contains("ANSWER: shop.test. has 1 record.")
  expect rig.press("\r").contains("↓ * has 1 A record")
  expect rig.press("jj").contains("ALIAS LOOP")

  // Nothing lies beneath this name.
  expect rig.press(right).contains("help.shop.test. A")
  expect rig.press(left).contains("shop.test. A") and rig.app.row() == 4
  expect rig.press("hhh").contains("NODATA): . has no A record")
}

test "a typed name is explained, and the list moves as near to it as it can" {
  var rig = Rig.new()
  expect rig.press("/WWW.shop.test\r").contains("203.0.113.80")
  expect "{rig.app.name_in_row(rig.atlas, rig.app.row())}" == "www.shop.test."

  expect rig.press("/q.eu.shop.test\r").contains("NO SUCH NAME") and not rig.session.has_quit()
  expect "{rig.app.name_in_row(rig.atlas, rig.app.row())}" == "eu.shop.test."

  expect rig.press("/nowhere\r").contains("nowhere. doesn't exist") and rig.app.row() == 0
}

test "the list says what each name has, and Backspace goes up" {
  hosts = "www A 192.0.2.1|www AAAA 2001:db8::1|www A 192.0.2.2"
  var rig = rig_of(["a.test.|{hosts}|x.lab TXT hi|sub NS ns.example."])
  expect listed(rig.press("/www.a.test\r"))
    == ["a.test.  zone", "▸ lab", "sub  not loaded", "www  A AAAA"]
  expect listed(rig.press("\x7f")) == ["test.", "▸ a  zone"] and rig.app.page.title == "a.test. A"

  screen = rig.press("/b.example\r")
  expect screen.contains("│ UNKNOWN: ") and screen.contains("There's no loaded zone to ask.")
}

test "Page Down, End and Home move through a long list" {
  var rig = rig_of(["a.test.|$GENERATE 100-199 h$ A 192.0.2.1"], (100, 24))
  expect rig.press("/h100.a.test\r").contains("╭ h100.a.test. A ")
  expect rig.press("\x1b[6~").contains("╭ h119.a.test. A ")
  expect rig.press("\x1b[F").contains("╭ h199.a.test. A ")
  expect rig.press("\x1b[H").contains("╭ a.test. A ")
}

test "a mistake in the prompt can be mended or canceled" {
  var rig = Rig.new()
  expect rig.press("/shop.test mxx\r").contains("\"mxx\" isn't a type")
  expect rig.press("\x7f\r").contains("MX    10 mail.shop.test.")
  expect not rig.press("/abc\x1b").contains("Look up a name") and rig.app.kind == records.mx
}

test "t steps through the types, and keeps the name" {
  var rig = Rig.new()
  expect rig.press("/any.shop.test\rt").contains("any.shop.test. has no AAAA record")
  expect rig.press("TT").contains("any.shop.test. DNAME")
  expect rig.press("/any.shop.test caa\rt").contains("any.shop.test. A ")
}

test "a filter lists its faults, and Enter goes to one" {
  var rig = Rig.new()
  expect rig.press("").contains("2 Loops (2)")
  expect rig.press("2j")
    .contains("A lookup can't follow the aliases from support.shop.test. to an answer.")
  expect rig.press("1").contains("▸ test  zone")
  expect rig.press("2\r").contains("ALIAS LOOP") and rig.app.tab == :names
  expect "{rig.app.name_in_row(rig.atlas, rig.app.row())}" == "support.shop.test."
}

test "Enter on a fault asks for the type that it's about" {
  (keys, title) = each(
    ("2", "help.shop.test. A"),
    ("3", "bakery.test. A"),
    ("4", "shop.test. NS"),
    ("4j", "shop.test. A"),
  )

  var rig = Rig.new()
  _ = rig.press("/test TXT\r{keys}\r")
  expect rig.app.page.title == title
}

test "missing addresses have a filter, which looks the server up" {
  var rig = Rig.new()
  expect rig.press("3").contains("no glue: ns.bakery.test.")
  expect rig.press("j").contains("NO SUCH NAME (NXDOMAIN): ns3.cdn.test.")
}

test "disagreements have a filter, which shows both sides" {
  var rig = Rig.new()
  screen = rig.press("4")
  expect screen.contains("4 Disagreements (3)") and screen.contains("glue differs: ns1.shop.test.")
  expect screen.contains("NS    ns2.shop.test.") and screen.contains("NS    ns3.cdn.test.")
  expect rig.press("j").contains("test. has the glue 198.51.100.1 for ns1.shop.test.")
}

test "a name's page warns of the faults in the zones on its way, and of no others" {
  var rig = Rig.new()
  screen = rig.press("/www.bakery.test\r")
  expect screen.contains("! ns.bakery.test., a name server") and not screen.contains("disagree on")
  expect rig.press("/www.shop.test\r").contains("! test. and shop.test. disagree")
  expect not rig.press("/ns.cdn.test\r").contains("Faults on the way")
}

test "a page warns of the faults in a zone that an alias leads into" {
  var loader = sample_loader()
  loader.add_contents("example.zone", "@ SOA ns admin 1 2 3 4 5\nwww CNAME www.bakery.test.")
  var rig = Rig.new(loader)
  expect rig.press("/www.example\r").contains("! ns.bakery.test., a name server")
}

test "a page warns of stale glue for its zone's server, though that's named in another zone" {
  var loader = Loader.new()
  loader.add_contents("com", "{soa}\na NS ns.a\nb NS ns.a\nns.a A 192.0.2.1")
  loader.add_contents("a.com", "{soa}\n@ NS ns\nns A 192.0.2.2")
  loader.add_contents(
    "b.com",
    "{soa}\n@ NS ns.a.com.\nwww CNAME @\n@ A 192.0.2.80\nto CNAME a.com.",
  )

  var rig = Rig.new(loader)
  screen = rig.press("/{each("www.b.com", "a.com", "to.b.com")}\r")
  expect screen.count("! com. has the glue 192.0.2.1 for ns.a.com.") == 1
  expect not rig.press("/com\r").contains("Faults on the way")
}

test "an empty filter says so" {
  var loader = Loader.new()
  loader.add_contents("com.zone", "@ SOA ns admin 1 2 3 4 5")
  var rig = Rig.new(loader)
  expect rig.press("2jk\r").contains("None were found")
}

test "the top line shortens its longest titles to fit, and keeps each key and count" {
  (columns, expected) = each(
    (
      90,
      "1 Names  2 Loops (2)  3 Addresses (2)  4 Disagreements (3)  5 Files (4)  6 Dead ends (0)",
    ),
    (89, "1 Names  2 Loops (2)  3 Addresses (2)  4 Disagreemen… (3)  5 Files (4)  6 Dead ends (0)"),
    (80, "1 Names  2 Loops (2)  3 Addres… (2)  4 Disagr… (3)  5 Files (4)  6 Dead e… (0)"),
    (38, "1  2 (2)  3 (2)  4 (3)  5 (4)  6 (0)"),
  )

  var rig = Rig.new(size: (columns, 24))
  expect top_line(rig.press("")) == expected
}

test "a digit goes to its tab, however small the screen is" {
  var rig = Rig.new(size: each((0, 0), (1, 1), (10, 5), (80, 24)))
  _ = rig.press("5")
  expect rig.app.tab == :files
  _ = rig.press("4")
  expect rig.app.tab == :filter(:disagreements)
  _ = rig.press("6")
  expect rig.app.tab == :filter(:dead_ends)
}

expect Filter.all.all(filter => tabs.has(:filter(filter)))

test "a click on a shortened title goes to its tab" {
  var rig = Rig.new(size: (80, 24))
  _ = rig.press("")
  _ = rig.press("\x1b[<0;70;1M\x1b[<0;70;1m")
  expect rig.app.tab == :filter(:dead_ends)
}

test "at 80 columns, counts of up to seven digits all fit" {
  count = Size(10.pow(each(1..=7)) - 1)
  headings = tabs.map(tab => Heading {
    title: "Disagreements",
    count: if tab is :names { none } else { count },
    is_alarming: false,
  })

  line = fitted_labels(headings, 80).join("")
  expect line.char_count() <= 80 and line.count("({count})") == 5
}

test "a long explanation scrolls, and the next starts at its top" {
  var rig = Rig.new(size: (120, 10))
  expect rig.press("jjljjj\t\x1b[F").contains("v=spf1")
  expect rig.press("\tk").contains("NODATA): nic.test.")
}

test "a file that was refused is never out of sight" {
  var loader = sample_loader()
  loader.add_contents("bad.zone", "oops")
  var rig = Rig.new(loader)
  expect rig.press("").contains("1 file couldn't be loaded. Press 5")
  expect rig.press("5\r").contains("NOT LOADED: line 1: the record has no type")
}

test "every zone on every way down is named with its own file" (seed: u32) {
  world = model.random_world(seed)
  if world.apexes.is_empty() { return }

  var loader = Loader.new(), pages = List<Frozen<explain.Page>>()
  for apex in world.apexes { loader.add_contents("saved/{apex}db", world.file(apex)) }
  var rig = Rig.new(loader)
  for written in model.all_names() {
    rig.app.open(rig.atlas, Question { name: helpers.name(dotted(written)), kind: records.a })
    pages.push(rig.app.page)
  }

  for filter in Filter.all {
    rig.app.switch_to(rig.atlas, :filter(filter))
    pages.push(rig.app.page)
  }

  said = pages.flat_map(page => page.lines.map(line => line.text))
  true_lines = world.apexes.map(apex => "In the zone {dotted(apex)} from saved/{apex}db")
  for line in said.filter(each => each.starts_with("In the zone")) { expect true_lines.has(line) }
}

test "a loaded file shows what was guessed, and Enter goes to its zone" {
  var loader = Loader.new()
  loader.add_contents("saved/db.com", "@ SOA ns admin 1 2 3 4 5")
  var rig = Rig.new(loader)
  expect rig.press("5").contains("so com. was taken from the file's name")
  expect rig.press("\r").contains("com. A") and rig.app.tab == :names
}

test "an export whose SOA's name has no last dot gives its answers, and its page says so" {
  var loader = Loader.new()
  loader.add_contents(each("export (1).txt", "example.com.txt"), helpers.export)

  var rig = Rig.new(loader)
  screen = rig.press("5")
  expect screen.contains("LOADED: 3 records of the zone example.com. ")
  expect screen.contains("The SOA's name has no last dot, so it was taken as example.com. ")
  expect not screen.contains("the file's name")
  expect rig.press("/www.example.com\r").contains("192.0.2.3")
  expect rig.press("/mail.example.com\r").contains("192.0.2.2")
}

test "no keys or clicks can break the screen, at any size" (
  choices: List<u8>,
  columns: u8,
  rows: u8,
) {
  var loader = sample_loader()
  loader.add_contents("example", "{soa}\n@ MX 1 gone\n@ MX 2 @\nwww CNAME gone")
  var rig = Rig.new(if rows < 128 { sample_loader() } else { loader }, (columns, rows % 50))
  _ = rig.press("")
  for choice in choices.first_items(60) {
    events = rig.session.active_events()
    rig.session.send_event(events[choice % events.size])
    _ = rig.press("")
    expect rig.app.row() < max(rig.app.row_count(rig.atlas), 1)  // A filter may be empty.

    // No key leaves the answer to an earlier question on the screen.
    if rig.app.tab is :names {
      var fresh = explain.Page.new("{rig.app.asked} {rig.app.kind.mnemonic()}")
      fresh.explain(
        rig.atlas.zones, rig.atlas.ledger, rig.app.asked, rig.app.kind, rig.atlas.warnings,
      )
      expect rig.app.page.title == fresh.title and rig.app.page.lines == fresh.lines
    }
  }
}
