import ./helpers { dname_chain, name, zones_in, zones_of }
import ./model { World, dotted }
import ./rig { Rig, listed, rig_of, top_line }

fn rows_of(loaded: Zones) -> List<Text> {
  find(loaded).map(fault => "{fault.subject} {fault.label}").sorted()
}

fn rows(written: [Str]) -> List<Text> { rows_of(zones_of(written)) }

test "a target is followed through CNAME and DNAME records, and into other zones" {
  expect rows(["com.|@ MX 1 a|a CNAME x.old|old DNAME org.", "org.|x CNAME gone"]) == [
    "a.com. CNAME no such name: gone.org.",
    "com. MX no such name: gone.org.",
    "x.org. CNAME no such name: gone.org.",
  ]
}

test "only an MX or SRV record needs an address, and either kind will do" {
  text = "com.|to CNAME host|@ MX 1 to|sip SRV 1 2 3 host"
  expect rows(["{text}|host {each("A 192.0.2.1", "AAAA 2001:db8::1")}"]).is_empty()
  expect rows(["{text}|{each("host TXT a", "deep.host A 192.0.2.1", "* TXT a")}"])
    == ["com. MX no address: host.com.", "sip.com. SRV no address: host.com."]
}

test "a wildcard gives a target its address, unless the target exists" {
  expect rows(["com.|* A 192.0.2.1|a.eu TXT a|@ MX 1 any|@ MX 2 eu|* MX 1 b.eu"])
    == ["*.com. MX no such name: b.eu.com.", "com. MX no address: eu.com."]
}

test "a zone that wasn't loaded is never blamed, whatever its parent holds" {
  target = each("mail.org.", "sub", "gone.sub", "note.sub", "far")
  expect rows(["com.|sub NS ns.org.|note.sub TXT a|far CNAME x.sub|@ MX 1 {target}"]).is_empty()
}

test "a loaded zone is used though it lies beyond one that wasn't" {
  expect rows([".|com NS ns.org.", "a.com.|@ MX 1 gone|@ MX 2 b.com."])
    == ["a.com. MX no such name: gone.a.com."]
}

test "a record that its own zone hides isn't listed" {
  hidden = each("sub NS ns.org.|sub MX 1 gone", "sub NS ns.org.|a.sub CNAME gone")
  expect rows(["com.|{hidden}|old DNAME new|a.old MX 1 gone|old MX 1 gone"])
    == ["old.com. MX no such name: gone.com."]
}

test "a zone that's never asked isn't checked, though a record that points into it is" {
  parent = "com.|@ MX 1 mail.a|{each("", "a DNAME b", "x.a NS ns.org.")}"
  leftover = "a.com.|@ MX 1 gone|mail A 192.0.2.1|y NS ns.org."
  [row] = rows([parent, leftover, "z.y.a.com.|@ MX 1 gone"]) else panic("one row")
  expect row.starts_with("com. MX no such name: mail.")
}

test "a zone is checked if a handoff gets to it past one that's never asked" {
  expect rows(["com.|b.a NS ns.org.", "a.com.|@ MX 1 gone", "b.a.com.|@ MX 1 gone"])
    == ["b.a.com. MX no such name: gone.b.a.com."]
}

test "no service is only a target that's written as the root" {
  expect rows([".|a MX 0 .|b SRV 0 0 0 .|c MX \\# 3 000000|top CNAME .|d MX 0 top"])
    == ["d. MX no address: ."]
}

test "a target that loops, grows too long or is given up on isn't listed" {
  expect rows(["com.|@ MX 1 p|p CNAME p|@ MX 2 x.g|g DNAME x.g"]).is_empty()
  expect rows(["com.|a CNAME x.n0|b CNAME x.n1|{dname_chain("n", 257)}"])
    == ["b.com. CNAME no such name: x.n257.com."]
}

test "targets that come to one name share a row, which explains the first" {
  [fault, _] = find(zones_of(["com.|@ MX 1 to|@ MX 2 gone|to CNAME gone"])) else panic("two rows")
  expect fault.evidence == Question { name: name("to.com"), kind: records.a }
  expect fault.sentence
    == "The MX record of com. points at to.com., whose aliases come to gone.com., which doesn't exist."
}

test "every alias in a chain of 50,000 is listed" {
  set_time_limit(120s)
  found = find(zones_of([`a.test.|$GENERATE 1-50000 c$ CNAME c${1}`]))
  expect found.size == 50_000
  expect found.all(fault => fault.label == "CNAME no such name: c50001.a.test.")
}

fn expected_rows(world: World) -> List<Text> {
  var expected = Set<Text>()
  for fact in world.facts {
    if fact.kind is not "CNAME" | "MX" | "SRV" { continue }
    if world.hides(fact) or not world.is_asked(fact.apex) { continue }

    written = fact.value.words().last() else panic("it has a target")
    if written == "." and fact.kind != "CNAME" { continue }

    target = written.trim_prefix(".")
    way = world.follow(target, "A", true)
    last = dotted(way.names.keys()[way.names.size - 1])
    row = "{dotted(fact.owner)} {fact.kind}"
    if way.answer == "no_name" { expected.add("{row} no such name: {last}") }
    if fact.kind != "CNAME"
        and ["A", "AAAA"].all(kind => world.resolve(target, kind, true) == "no_type") {
      expected.add("{row} no address: {last}")
    }
  }

  expected.keys().sorted()
}

test "the filter agrees with the plain resolver" (seed: u32) {
  for plain in [model.random_world(seed), model.served_world(seed)] {
    world = model.with_mail(plain, seed)
    expect rows_of(zones_in(world)) == expected_rows(world)
  }
}

test "the random worlds have each kind of row" {
  all = List
    .filled_by(
      100,
      seed => expected_rows(model.with_mail(model.random_world(u32(seed)), u32(seed))).join("\n"),
    )
    .join("\n")
  for row in ["CNAME no such", "MX no such", "SRV no such", "MX no address", "SRV no address"] {
    expect all.contains(row)
  }
}

// The rest of these tests are of the filter on the screen.

test "a missing last dot is a dead end, whose page explains the target" {
  var rig = rig_of(["a.test.|www CNAME host.example.net|@ MX 10 mail.a.test|mail A 192.0.2.2"])
  screen = rig.press("6")
  expect top_line(screen)
    == "1 Names  2 Loops (0)  3 Addresses (0)  4 Disagreements (0)  5 Files (1)  6 Dead ends (2)"
  expect listed(screen) == [
    "a.test.",
    "MX no such name: mail.a.test.a.test.",
    "www.a.test.",
    "CNAME no such name: host.example.net.a.test.",
  ]

  expect screen.contains("MX record of a.test. points at mail.a.test.a.test., which doesn't exist.")
  expect screen.contains("NO SUCH NAME (NXDOMAIN): mail.a.test.a.test. doesn't exist.")
  expect screen.contains("There's no wildcard *.a.test. to stand in.")

  opened = rig.press("\r")
  expect rig.app.page.title == "a.test. MX" and opened.contains("ANSWER: a.test. has 1 record.")
  expect not opened.contains("Faults on the way")
  expect rig.press("6j\r").contains("ANSWER") and rig.app.page.title == "www.a.test. CNAME"
}

test "a dead end's page names the alias on the way, and Enter opens its record" {
  var rig = rig_of([`a.test.|_sip._tcp SRV 0 0 5060 voip|voip CNAME note|note TXT "x"`], (240, 40))
  expect listed(rig.press("6")) == ["_sip._tcp.a.test.", "SRV no address: note.a.test."]
  expect rig.app.page.lines[0].text
    == "The SRV record of _sip._tcp.a.test. points at voip.a.test., whose aliases come to note.a.test., which has no A or AAAA record."
  expect rig.press("\r").contains("│ ANSWER: ") and rig.app.page.title == "_sip._tcp.a.test. SRV"
}

test "dead ends that read the same are one row, and a name's rows are in order of their text" {
  exchangers = each(
    "@ MX 10 note|@ MX 20 note|@ MX 30 six|@ MX 40 gone",
    "@ MX 40 gone|@ MX 30 six|@ MX 20 note|@ MX 10 dkim",
  )

  var rig = rig_of([`a.test.|note TXT "x"|six AAAA 2001:db8::1|dkim CNAME note|` + exchangers])
  screen = rig.press("6")
  expect listed(screen)
    == ["a.test.", "MX no address: note.a.test.", "a.test.", "MX no such name: gone.a.test."]
  expect screen.contains("note.a.test., which has no A or AAAA record.")
}

test "each record that leads to a missing name is a dead end, until that name exists" {
  zone = "a.test.|one CNAME two|two CNAME gone|sip SRV 0 0 5060 one"
  var rig = rig_of([zone])
  expect listed(rig.press("6")) == [
    "one.a.test.",
    "CNAME no such name: gone.a.test.",
    "sip.a.test.",
    "SRV no such name: gone.a.test.",
    "two.a.test.",
    "CNAME no such name: gone.a.test.",
  ]

  expect rig.press("j").contains("Looking up one.a.test. A")
  expect rig.press("\r").contains("SRV   0 0 5060 one.a.test.")

  rig = rig_of(["{zone}|gone A 192.0.2.1"])
  screen = rig.press("6\r")
  expect screen.contains("6 Dead ends (0)") and screen.contains("None were found")
}

test "dead ends are in order of their names from the top, whatever their text" {
  var rig = rig_of(["test.|b CNAME x|z.a MX 1 x|a SRV 1 2 3 x|a MX 1 y"])
  expect listed(rig.press("6")).chunks(2).map(row => "{row[0]} {row[1].cut(' ').0}")
    == ["a.test. MX", "a.test. SRV", "z.a.test. MX", "b.test. CNAME"]
}

test "a target is looked up from the top, through every loaded zone" {
  var rig = rig_of([
    "a.test.|@ NS ns.test.|@ MX 10 mail.test.|host A 192.0.2.2|www CNAME gone.test.",
    "test.|a NS ns|ns A 192.0.2.1|mail CNAME host.a",
  ])

  expect listed(rig.press("6")) == ["www.a.test.", "CNAME no such name: gone.test."]
}

fn rig_with_leftovers(handoff: Str) -> Rig {
  rig_of([
    "a.test.|www.lab CNAME host.lab|host.lab A 192.0.2.1|@ MX 1 mail.lab|{handoff}",
    "lab.a.test.|www CNAME old|x NS ns.example.",
    "x.lab.a.test.|@ NS ns.example.|p CNAME q",
  ])
}

test "a zone that isn't handed off to has no dead ends, and nor has one that it hands off to" {
  var rig = rig_with_leftovers("")
  expect listed(rig.press("6")) == ["a.test.", "MX no such name: mail.lab.a.test."]
  expect listed(rig.press("4")) == ["lab.a.test.", "not handed off"]

  rig = rig_with_leftovers("lab NS ns.example.")
  expect listed(rig.press("6")) == [
    "a.test.",
    "MX no such name: mail.lab.a.test.",
    "www.lab.a.test.",
    "CNAME no such name: old.lab.a.test.",
    "p.x.lab.a.test.",
    "CNAME no such name: q.x.lab.a.test.",
  ]
}

test "neither no service nor a loop is a dead end" {
  var rig = rig_of([".|a MX 0 .|b SRV 0 0 0 .|p CNAME q|q CNAME p|m MX 10 p"])
  screen = rig.press("6")
  expect screen.contains("2 Loops (2)") and screen.contains("6 Dead ends (0)")
}

test "a dead end beyond a zone that wasn't loaded is explained only as a condition" {
  var rig = rig_of([".|test NS ns.org.", "a.test.|www CNAME gone"])
  screen = rig.press("6")
  expect screen.contains("UNKNOWN: the zone test. wasn't loaded.")
  expect screen.contains("  NO SUCH NAME (NXDOMAIN): gone.a.test.")
}

test "a narrow list still gives the name that a dead end came to" {
  var rig = rig_of(["a.test.|$GENERATE 1-50 c$ CNAME c$\{1}"], (80, 24))
  expect listed(rig.press("6"))[..3] == ["c1.a.test.", "CNAME no such name:", "c51.a.test."]
  expect listed(rig.press("\x1b[F")).last_items(3)
    == ["c9.a.test.", "CNAME no such name:", "c51.a.test."]
}
