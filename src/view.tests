// A Session runs the view with no terminal.
import ./helpers { dig_heading, dig_part, dig_rest, dig_soa }
import ./load { Loader }
import ./records

const sample = embed "../sample/"

fn sample_loader() -> Loader {
  var loader = Loader.new()
  for (file_name, bytes) in sample { loader.add_contents(file_name, bytes) }
  loader
}

pub type Rig { atlas: Atlas, app: App, session: ui.Session }

pub fn Rig.new(take loader: Loader = sample_loader(), size: (Int, Int) = (120, 40)) -> Rig {
  atlas = Atlas.new(loader)
  app = App.new(atlas)
  Rig { atlas, app, session: ui.Session.new(size) }
}

// Returns the text on the screen after these keys are typed.
pub fn Rig.press(edit self, keys: Str) -> Text {
  @session.send_keys(keys)
  frame =
    @session.render((edit provider) => with ui.View = edit provider { show(@atlas, edit @app) })
  frame.text()
}

const down = "\x1b[B"
const right = "\x1b[C"
const left = "\x1b[D"

test "browsing starts at the top, and marks which zones were loaded" {
  var rig = Rig.new()
  screen = rig.press("")
  expect screen.contains("▸ example  not loaded") and screen.contains("▸ test  zone")
}

test "the selected name is explained on the way down, and on the way back" {
  var rig = Rig.new()
  expect rig.press(down).contains("UNKNOWN: the zone example. wasn't loaded.")
  expect rig.press("{down}{right}jjj").contains("ANSWER: shop.test. has 1 record.")
  expect rig.press("\r").contains("↓ * has 1 A record")
  expect rig.press("jj").contains("ALIAS LOOP")

  // Nothing lies beneath this name.
  expect rig.press(right).contains("help.shop.test. A")
  expect rig.press(left).contains("shop.test. A") and rig.app.row() == 4
  expect rig.press("hhh").contains("NODATA): . has no A record")
}

test "a typed name is explained, and the list moves as near to it as it can" {
  var rig = Rig.new()
  expect rig.press("/WWW.shop.test\r").contains("203.0.113.80")
  expect "{rig.app.name_in_row(rig.atlas, rig.app.row())}" == "www.shop.test."

  expect rig.press("/q.eu.shop.test\r").contains("NO SUCH NAME") and not rig.session.has_quit()
  expect "{rig.app.name_in_row(rig.atlas, rig.app.row())}" == "eu.shop.test."

  expect rig.press("/nowhere\r").contains("nowhere. doesn't exist") and rig.app.row() == 0
}

test "a mistake in the prompt can be mended or canceled" {
  var rig = Rig.new()
  expect rig.press("/shop.test mxx\r").contains("\"mxx\" isn't a type")
  expect rig.press("\x7f\r").contains("MX    10 mail.shop.test.")
  expect not rig.press("/abc\x1b").contains("Look up a name") and rig.app.kind == records.mx
}

test "t steps through the types, and keeps the name" {
  var rig = Rig.new()
  expect rig.press("/any.shop.test\rt").contains("any.shop.test. has no AAAA record")
  expect rig.press("TT").contains("any.shop.test. DNAME")
  expect rig.press("/any.shop.test caa\rt").contains("any.shop.test. A ")
}

test "a filter lists its faults, and Enter goes to one" {
  var rig = Rig.new()
  expect rig.press("").contains("2 Loops (2)")
  expect rig.press("2j")
    .contains("A lookup can't follow the aliases from support.shop.test. to an answer.")
  expect rig.press("1").contains("▸ test  zone")
  expect rig.press("2\r").contains("ALIAS LOOP") and rig.app.tab == :names
  expect "{rig.app.name_in_row(rig.atlas, rig.app.row())}" == "support.shop.test."
}

test "missing addresses have a filter, which looks the server up" {
  var rig = Rig.new()
  expect rig.press("3").contains("no glue: ns.bakery.test.")
  expect rig.press("j").contains("NO SUCH NAME (NXDOMAIN): ns3.cdn.test.")
}

test "disagreements have a filter, which shows both sides" {
  var rig = Rig.new()
  screen = rig.press("4")
  expect screen.contains("4 Disagreements (3)") and screen.contains("glue differs: ns1.shop.test.")
  expect screen.contains("NS    ns2.shop.test.") and screen.contains("NS    ns3.cdn.test.")
  expect rig.press("j").contains("test. has the glue 198.51.100.1 for ns1.shop.test.")
}

test "a name's page warns of the faults in the zones on its way, and of no others" {
  var rig = Rig.new()
  screen = rig.press("/www.bakery.test\r")
  expect screen.contains("! ns.bakery.test., a name server") and not screen.contains("disagree on")
  expect rig.press("/www.shop.test\r").contains("! test. and shop.test. disagree")
  expect not rig.press("/ns.cdn.test\r").contains("Faults on the way")
}

test "a page warns of the faults in a zone that an alias leads into" {
  var loader = sample_loader()
  loader.add_contents("example.zone", "@ SOA ns admin 1 2 3 4 5\nwww CNAME www.bakery.test.")
  var rig = Rig.new(loader)
  expect rig.press("/www.example\r").contains("! ns.bakery.test., a name server")
}

test "a page warns of stale glue for its zone's server, though that's named in another zone" {
  var loader = Loader.new()
  soa = "@ SOA ns admin 1 2 3 4 5"
  loader.add_contents("com", "{soa}\na NS ns.a\nb NS ns.a\nns.a A 192.0.2.1")
  loader.add_contents("a.com", "{soa}\n@ NS ns\nns A 192.0.2.2")
  loader.add_contents(
    "b.com",
    "{soa}\n@ NS ns.a.com.\nwww CNAME @\n@ A 192.0.2.80\nto CNAME a.com.",
  )

  var rig = Rig.new(loader)
  screen = rig.press("/{each("www.b.com", "a.com", "to.b.com")}\r")
  expect screen.count("! com. has the glue 192.0.2.1 for ns.a.com.") == 1
  expect not rig.press("/com\r").contains("Faults on the way")
}

test "an empty filter says so" {
  var loader = Loader.new()
  loader.add_contents("com.zone", "@ SOA ns admin 1 2 3 4 5")
  var rig = Rig.new(loader)
  expect rig.press("2jk\r").contains("None were found")
}

fn top_line(screen: Str) -> Str { screen.lines()[0].trim() }

test "the top line shortens its longest titles to fit, and keeps each key and count" {
  (columns, expected) = each(
    (73, "1 Names  2 Loops (2)  3 Addresses (2)  4 Disagreements (3)  5 Files (4)"),
    (72, "1 Names  2 Loops (2)  3 Addresses (2)  4 Disagreemen… (3)  5 Files (4)"),
    (61, "1 Names  2 Loops (2)  3 Addr… (2)  4 Disa… (3)  5 Files (4)"),
    (31, "1  2 (2)  3 (2)  4 (3)  5 (4)"),
  )

  var rig = Rig.new(size: (columns, 24))
  expect top_line(rig.press("")) == expected
}

test "a digit goes to its tab, however small the screen is" {
  var rig = Rig.new(size: each((0, 0), (1, 1), (10, 5), (80, 24)))
  _ = rig.press("5")
  expect rig.app.tab == :files
  _ = rig.press("4")
  expect rig.app.tab == :filter(:disagreements)
}

test "a long explanation scrolls, and the next starts at its top" {
  var rig = Rig.new(size: (120, 10))
  expect rig.press("jjljjj\t\x1b[F").contains("v=spf1")
  expect rig.press("\tk").contains("NODATA): nic.test.")
}

test "a file that was refused is never out of sight" {
  var loader = sample_loader()
  loader.add_contents("bad.zone", "oops")
  var rig = Rig.new(loader)
  expect rig.press("").contains("1 file couldn't be loaded. Press 5")
  expect rig.press("5\r").contains("NOT LOADED: line 1: the record has no type")
}

test "a transfer that failed leaves its zone unknown, and no server is blamed" {
  (heading, line) = each((dig_heading, 5), ("", 4))
  var loader = Loader.new()
  loader.add_contents("saved", "{heading}{dig_part}; Transfer failed.\n")
  loader.add_contents("com", "@ SOA . . 1 2 3 4 5\nexample NS ns1.example\nns1.example A 192.0.2.1")

  var rig = Rig.new(loader, size: (160, 40))
  screen = rig.press("/{each("www", "mail")}.example.com\r")
  expect screen.contains("UNKNOWN: the zone example.com. wasn't loaded.")
  expect screen.contains("2 Loops (0)  3 Addresses (0)  4 Disagreements (0)")
  expect rig.press("5")
    .contains("NOT LOADED: line {line}: the transfer didn't finish, so names may be missing")
}

test "a transfer that broke off doesn't keep out a complete one" {
  var loader = Loader.new()
  loader.add_contents("1", "{dig_heading}{dig_part}")
  loader.add_contents("2", "{dig_heading}{dig_part}{dig_rest}{dig_soa}")

  var rig = Rig.new(loader)
  expect rig.press("5").contains("NOT LOADED: line 1: the transfer didn't finish")
  expect rig.press("j").contains("LOADED: 5 records")
  screen = rig.press("/www.example.com\r")
  expect screen.contains("ANSWER: www.example.com. has 1 record.") and screen.contains("192.0.2.3")
}

test "a loaded file shows what was guessed, and Enter goes to its zone" {
  var loader = Loader.new()
  loader.add_contents("saved/db.com", "@ SOA ns admin 1 2 3 4 5")
  var rig = Rig.new(loader)
  expect rig.press("5").contains("so com. was taken from the file's name")
  expect rig.press("\r").contains("com. A") and rig.app.tab == :names
}

test "an export whose SOA's name has no last dot gives its answers, and its page says so" {
  var loader = Loader.new()
  loader.add_contents(each("export (1).txt", "example.com.txt"), helpers.export)

  var rig = Rig.new(loader)
  screen = rig.press("5")
  expect screen.contains("LOADED: 3 records of the zone example.com. ")
  expect screen.contains("The SOA's name has no last dot, so it was taken as example.com. ")
  expect not screen.contains("the file's name")
  expect rig.press("/www.example.com\r").contains("192.0.2.3")
  expect rig.press("/mail.example.com\r").contains("192.0.2.2")
}

test "generated names exist, and keep a wildcard from answering" {
  text = [
    "$ORIGIN a.test.",
    "@ 60 IN SOA ns1.example.com. h.example.com. 1 2 3 4 5",
    "* A 192.0.2.99",
    "$GENERATE 1-10/4 h$.lab A 192.0.2.$",
    `$GENERATE 10-11 m${-10,3} 300 IN MX "$ x${0,2,x}"`,
  ]

  var loader = Loader.new()
  loader.add_contents("any", text.join("\n"))
  var rig = Rig.new(loader)
  expect rig.press("5").contains("LOADED: 7 records")
  expect rig.press("/h9.lab.a.test\r").contains("A     192.0.2.9 ")
  expect rig.press("/h10.lab.a.test\r").contains("NO SUCH NAME")
  expect rig.press("/lab.a.test\r").contains("NO SUCH TYPE")
  expect rig.press("/m002.a.test\r").contains("A     192.0.2.99 ")
  expect rig.press("/m001.a.test MX\r").contains("MX    11 x0b.a.test.  (TTL 300)")
}

test "no keys or clicks can break the screen, at any size" (
  choices: List<u8>,
  columns: u8,
  rows: u8,
) {
  var rig = Rig.new(size: (columns, rows % 50))
  _ = rig.press("")
  for choice in choices.first_items(60) {
    events = rig.session.active_events()
    rig.session.send_event(events[choice % events.size])
    _ = rig.press("")
    expect rig.app.row() < max(rig.app.row_count(rig.atlas), 1)  // A filter may be empty.

    // No key leaves the answer to an earlier question on the screen.
    if rig.app.tab is :names {
      var fresh = explain.Page.new("{rig.app.asked} {rig.app.kind.mnemonic()}")
      fresh.explain(rig.atlas.zones, rig.app.asked, rig.app.kind, rig.atlas.warnings)
      expect rig.app.page.title == fresh.title and rig.app.page.lines == fresh.lines
    }
  }
}
