import ./helpers { zones_in, zones_of }
import ./model { World, dotted }

fn sentences(loaded: [Str]) -> List<Text> { find(zones_of(loaded)).map(fault => fault.sentence) }

test "order, case and TTLs don't make a disagreement" {
  parent = "com.|a 60 NS x.org.|a NS NS.a|ns.a A 192.0.2.1|ns.a A 192.0.2.2"
  expect sentences([parent, "a.com.|@ 5 NS ns|@ NS X.org.|* A 192.0.2.2|* A 192.0.2.1"]).is_empty()
}

test "each side's extra servers are named" {
  expect sentences(["com.|a NS x.|a NS y.", "a.com.|@ NS y.|@ NS z."]) == [
    "com. and a.com. disagree on name servers: only the parent lists x. and only the child lists z.",
  ]
}

test "stale glue is found, even if it serves another zone" {
  parent = "com.|a NS x.|b NS ns.a|ns.a A 192.0.2.1"
  expect sentences([parent, "a.com.|@ NS x.|ns A 192.0.2.2"])
    == ["com. has the glue 192.0.2.1 for ns.a.com., but a.com. has 192.0.2.2."]
  expect sentences([parent, "a.com.|@ NS x."])
    == ["com. has the glue 192.0.2.1 for ns.a.com., but a.com. has no address."]
}

test "a child that isn't handed off is found" {
  expect sentences([
    each("com.", "com.|a A 192.0.2.1", "com.|@ DNAME org.|a NS x."),
    "a.com.|@ NS x.",
  ]) == ["The zone a.com. is loaded, but com. doesn't hand off to it."]
}

test "nothing is said of a parent or a child that wasn't loaded" {
  expect sentences([".|com NS ns.a.com.|ns.a.com A 192.0.2.1", "a.com.|@ NS x."]).is_empty()
}

fn expected_in(world: World) -> List<Text> {
  var expected = List<Text>()
  for child in world.apexes {
    above = world.apexes.filter(apex => apex != child and child.ends_with(apex))
    parents = above.filter(apex => world.ask(apex, child, "NS") == "cut {child}")
    for parent in parents {
      if world.values(parent, child, "NS").sorted() != world.values(child, child, "NS").sorted() {
        expected.push("{child} servers differ")
      }
    }

    if parents.is_empty()
        and above.last() is some(nearest)
        and not world.ask(nearest, child, "NS").starts_with("cut") {
      expected.push("{child} not handed off")
    }
  }

  for parent in world.apexes {
    servers = Set.of(
      world.facts.filter(fact => fact.apex == parent and fact.kind == "NS").map(fact => fact.value)
    )
    for server in servers {
      if world.home_against_glue(parent, server) is some(home) {
        expected.push("{dotted(home)} glue differs: {server}")
      }
    }
  }

  expected.sorted()
}

fn listing(world: World) -> List<Text> {
  find(zones_in(world)).map(fault => "{fault.subject} {fault.label}").sorted()
}

test "the filter agrees with the plain resolver" (seed: u32) {
  for world in [model.random_world(seed), model.served_world(seed)] {
    expect listing(world) == expected_in(world)
  }
}

test "the served worlds have plenty of each disagreement" {
  listed = List.filled_by(50, seed => seed).flat_map(seed => listing(model.served_world(u32(seed))))
  for label in ["not handed off", "servers differ", "glue differs"] {
    expect listed.count(line => line.contains(label)) >= 10
  }
}
