import ./helpers { dname_chain, name, zones_in, zones_of }
import ./model { World, dotted }

fn rows_of(loaded: Zones) -> List<Text> {
  find(loaded).map(fault => "{fault.subject} {fault.label}").sorted()
}

fn rows(written: [Str]) -> List<Text> { rows_of(zones_of(written)) }

test "a target is followed through CNAME and DNAME records, and into other zones" {
  expect rows(["com.|@ MX 1 a|a CNAME x.old|old DNAME org.", "org.|x CNAME gone"]) == [
    "a.com. CNAME no such name: gone.org.",
    "com. MX no such name: gone.org.",
    "x.org. CNAME no such name: gone.org.",
  ]
}

test "only an MX or SRV record needs an address, and either kind will do" {
  text = "com.|to CNAME host|@ MX 1 to|sip SRV 1 2 3 host"
  expect rows(["{text}|host {each("A 192.0.2.1", "AAAA 2001:db8::1")}"]).is_empty()
  expect rows(["{text}|{each("host TXT a", "deep.host A 192.0.2.1", "* TXT a")}"])
    == ["com. MX no address: host.com.", "sip.com. SRV no address: host.com."]
}

test "a wildcard gives a target its address, unless the target exists" {
  expect rows(["com.|* A 192.0.2.1|a.eu TXT a|@ MX 1 any|@ MX 2 eu|* MX 1 b.eu"])
    == ["*.com. MX no such name: b.eu.com.", "com. MX no address: eu.com."]
}

test "a zone that wasn't loaded is never blamed, whatever its parent holds" {
  target = each("mail.org.", "sub", "gone.sub", "note.sub", "far")
  expect rows(["com.|sub NS ns.org.|note.sub TXT a|far CNAME x.sub|@ MX 1 {target}"]).is_empty()
}

test "a loaded zone is used though it lies beyond one that wasn't" {
  expect rows([".|com NS ns.org.", "a.com.|@ MX 1 gone|@ MX 2 b.com."])
    == ["a.com. MX no such name: gone.a.com."]
}

test "a record that its own zone hides isn't listed" {
  hidden = each("sub NS ns.org.|sub MX 1 gone", "sub NS ns.org.|a.sub CNAME gone")
  expect rows(["com.|{hidden}|old DNAME new|a.old MX 1 gone|old MX 1 gone"])
    == ["old.com. MX no such name: gone.com."]
}

test "a zone that's never asked isn't checked, though a record that points into it is" {
  parent = "com.|@ MX 1 mail.a|{each("", "a DNAME b", "x.a NS ns.org.")}"
  leftover = "a.com.|@ MX 1 gone|mail A 192.0.2.1|y NS ns.org."
  [row] = rows([parent, leftover, "z.y.a.com.|@ MX 1 gone"]) else panic("one row")
  expect row.starts_with("com. MX no such name: mail.")
}

test "a zone is checked if a handoff gets to it past one that's never asked" {
  expect rows(["com.|b.a NS ns.org.", "a.com.|@ MX 1 gone", "b.a.com.|@ MX 1 gone"])
    == ["b.a.com. MX no such name: gone.b.a.com."]
}

test "no service is only a target that's written as the root" {
  expect rows([".|a MX 0 .|b SRV 0 0 0 .|c MX \\# 3 000000|top CNAME .|d MX 0 top"])
    == ["d. MX no address: ."]
}

test "a target that loops, grows too long or is given up on isn't listed" {
  expect rows(["com.|@ MX 1 p|p CNAME p|@ MX 2 x.g|g DNAME x.g"]).is_empty()
  expect rows(["com.|a CNAME x.n0|b CNAME x.n1|{dname_chain("n", 257)}"])
    == ["b.com. CNAME no such name: x.n257.com."]
}

test "targets that come to one name share a row, which explains the first" {
  [fault, _] = find(zones_of(["com.|@ MX 1 to|@ MX 2 gone|to CNAME gone"])) else panic("two rows")
  expect fault.evidence == Question { name: name("to.com"), kind: records.a }
  expect fault.sentence
    == "The MX record of com. points at to.com., whose aliases come to gone.com., which doesn't exist."
}

test "every alias in a chain of 50,000 is listed" {
  set_time_limit(120s)
  found = find(zones_of([`a.test.|$GENERATE 1-50000 c$ CNAME c${1}`]))
  expect found.size == 50_000
  expect found.all(fault => fault.label == "CNAME no such name: c50001.a.test.")
}

fn expected_rows(world: World) -> List<Text> {
  var expected = Set<Text>()
  for fact in world.facts {
    if fact.kind is not "CNAME" | "MX" | "SRV" { continue }
    if world.hides(fact) or not world.is_asked(fact.apex) { continue }

    written = fact.value.words().last() else panic("it has a target")
    if written == "." and fact.kind != "CNAME" { continue }

    target = written.trim_prefix(".")
    way = world.follow(target, "A", true)
    last = dotted(way.names.keys()[way.names.size - 1])
    row = "{dotted(fact.owner)} {fact.kind}"
    if way.answer == "no_name" { expected.add("{row} no such name: {last}") }
    if fact.kind != "CNAME"
        and ["A", "AAAA"].all(kind => world.resolve(target, kind, true) == "no_type") {
      expected.add("{row} no address: {last}")
    }
  }

  expected.keys().sorted()
}

test "the filter agrees with the plain resolver" (seed: u32) {
  for plain in [model.random_world(seed), model.served_world(seed)] {
    world = model.with_mail(plain, seed)
    expect rows_of(zones_in(world)) == expected_rows(world)
  }
}

test "the random worlds have each kind of row" {
  all = List
    .filled_by(
      100,
      seed => expected_rows(model.with_mail(model.random_world(u32(seed)), u32(seed))).join("\n"),
    )
    .join("\n")
  for row in ["CNAME no such", "MX no such", "SRV no such", "MX no address", "SRV no address"] {
    expect all.contains(row)
  }
}
