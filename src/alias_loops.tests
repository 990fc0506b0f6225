import ./helpers { dname_chain, zones_in, zones_of }
import ./model

fn subjects(loaded: Zones) -> List<Text> { find(loaded).map(fault => "{fault.subject}").sorted() }

test "a loop is listed with the aliases that lead into it" {
  loaded =
    zones_of(["com.|in CNAME a|a CNAME b.org.|ok CNAME gone|far CNAME net.", "org.|b CNAME a.com."])
  expect subjects(loaded) == ["a.com.", "b.org.", "in.com."]
}

test "wildcards and DNAME records can loop too" {
  loaded = zones_of(["com.|*.w CNAME x.w|p DNAME q|q DNAME p|g DNAME x.g|ok DNAME @"])
  expect subjects(loaded) == ["*.g.com.", "*.p.com.", "*.q.com.", "*.w.com."]
}

test "an alias that a handoff hides doesn't loop" {
  expect subjects(zones_of(["com.|sub NS ns.org.|a.sub CNAME a.sub"])).is_empty()
}

test "a chain is listed just when a lookup gives up on it, and isn't said to be endless" {
  text =
    "com.|a CNAME x.n0|b CNAME x.n1|{dname_chain("n", 257)}|x.n257 CNAME x.m0|{dname_chain("m", 2)}"
  expect subjects(zones_of([text])) == ["*.n0.com.", "a.com."]
  expect find(zones_of([text])).all(fault => not "{fault.label} {fault.sentence}".contains("never"))
}

test "the filter agrees with the plain resolver" (seed: u32) {
  world = model.random_world(seed)
  var expected = Set<Text>()
  for fact in world.facts {
    if fact.kind != "CNAME" and fact.kind != "DNAME" { continue }

    start = if fact.kind == "DNAME" { "*.{fact.owner}" } else { fact.owner }
    if world.resolve(start, "A", true) is "alias_loop" | "too_long" { expected.add(start) }
  }

  expect subjects(zones_in(world)) == expected.keys().sorted()

  // No name can loop while the filter is empty.
  loops = model.all_names().any(name => world.resolve(name, "A", true) == "alias_loop")
  expect not (loops and expected.is_empty())
}
