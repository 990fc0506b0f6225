import ./helpers { zones_in, zones_of }
import ./model { World, dotted }

fn listing(loaded: Zones) -> List<Text> {
  find(loaded).map(fault => "{fault.subject} {fault.label}").sorted()
}

test "a server inside the zone that it serves needs glue, of either family" {
  loaded =
    zones_of(["com.|a NS ns.a|b NS ns.b|ns.b AAAA ::1|c NS ns.org.", "a.com.|ns A 192.0.2.1"])
  expect listing(loaded) == ["a.com. no glue: ns.a.com."]
}

test "a server's own zone has to give it an address, whatever the glue says" {
  loaded = zones_of([
    "com.|a NS gone.a|gone.a A 192.0.2.1",
    "a.com.|@ NS gone|@ NS bare|@ NS alias|@ NS x.wild|bare TXT hi|alias CNAME x.wild|*.wild AAAA ::1",
  ])

  expect listing(loaded) == [
    "a.com. an alias: alias.a.com.",
    "a.com. no address: bare.a.com.",
    "a.com. no such name: gone.a.com.",
  ]
}

test "a server in a zone that wasn't loaded isn't blamed, nor one that's never used" {
  loaded = zones_of(["com.|@ NS ns.org.|a NS ns.a|ns.a A 192.0.2.1|x.a NS ns.x.a"])
  expect listing(loaded).is_empty()
}

test "zones whose servers are named in each other need glue somewhere" {
  circle = "com.|a NS ns.b|b NS ns.a|c NS ns.a"
  expect listing(zones_of([circle])) == [
    "a.com. out of reach: ns.b.com.",
    "b.com. out of reach: ns.a.com.",
    "c.com. out of reach: ns.a.com.",
  ]

  way_in = each("ns.a A 192.0.2.1", "ns.b A 192.0.2.1", "a NS ns.org.", "b NS ns.org.")
  expect listing(zones_of(["{circle}|{way_in}"])).is_empty()
}

test "a zone whose servers have no address puts the servers inside it out of reach" {
  lack = each("", "|ns TXT hi", "|ns CNAME ns.org.")
  faults = listing(zones_of(["com.|a NS ns|b NS ns.a{lack}", "a.com.|ns A 192.0.2.1"]))
  expect faults.size == 2 and faults[1] == "b.com. out of reach: ns.a.com."
}

test "a server that's out of reach is listed even if its zone has another" {
  expect listing(zones_of(["com.|a NS ns.a|b NS ns.a|b NS ns.org."]))
    == ["a.com. no glue: ns.a.com.", "b.com. out of reach: ns.a.com."]
}

fn lack_in(world: World, server: Str) -> Str? {
  if world.resolve(server, "CNAME", true).starts_with("records") { return "an alias" }
  if world.resolve(server, "A", true) == "no_name" { return "no such name" }
  if ["A", "AAAA"].all(kind => world.resolve(server, kind, true) == "no_type") {
    "no address"
  } else {
    none
  }
}

// A resolver can follow a handoff if it has glue, or can fetch an address without going in a
// circle.
fn can_follow(world: World, parent: Str, cut: Str, patience: Int) -> Bool {
  patience > 0
    and world.values(parent, cut, "NS").any(
      server => not world.addresses(parent, server).is_empty()
        or (lack_in(world, server) is none and can_get_to(world, server, patience - 1))
    )
}

fn can_get_to(world: World, server: Str, patience: Int) -> Bool {
  var reached = ""
  for apex in world.apexes {
    if not server.ends_with(apex) or not apex.ends_with(reached) { continue }

    reply = world.ask(apex, server, "A")
    reached = reply.strip_prefix("cut ") else break
    if not can_follow(world, apex, reached, patience) { return false }
  }

  true
}

fn expected_in(world: World) -> List<Text> {
  var expected = Set<Text>()
  for fact in world.facts {
    (zone, server) = (dotted(fact.owner), fact.value)
    is_apex = fact.owner == fact.apex
    if fact.kind != "NS" { continue }
    if not is_apex and world.ask(fact.apex, fact.owner, "NS") != "cut {fact.owner}" { continue }

    if not is_apex and world.addresses(fact.apex, server).is_empty() {
      if server.ends_with(fact.owner) {
        expected.add("{zone} no glue: {server}")
      } else if not can_get_to(world, server, 8) {
        expected.add("{zone} out of reach: {server}")
      }
    }

    if lack_in(world, server) is some(lack) { expected.add("{zone} {lack}: {server}") }
  }

  expected.keys().sorted()
}

test "the filter agrees with the plain resolver" (seed: u32) {
  for world in [model.random_world(seed), model.served_world(seed)] {
    expect listing(zones_in(world)) == expected_in(world)
  }
}

test "the served worlds have plenty of each fault" {
  listed = List
    .filled_by(50, seed => seed)
    .flat_map(seed => listing(zones_in(model.served_world(u32(seed)))))
  for defect in Defect.all {
    expect listed.count(line => line.contains(defect.label)) >= 10
  }
}
