import ./helpers { dname_chain, name, zones_in, zones_of }
import ./model { dotted }

fn ends_of(loaded: Zones, starts: [Str]) -> List<Text> {
  var known = Map<Name, End>()
  starts.map(start => {
    end = end_of(loaded, name(start), edit known) else return "none"
    "{end.name}"
  })
}

test "a chain that joins an earlier one has the same end" {
  loaded = zones_of(["com.|a CNAME b|b CNAME x.old|old DNAME new|c CNAME b|p CNAME p|q CNAME p"])
  expect ends_of(loaded, ["a.com", "c.com", "y.old.com", "com", "p.com", "q.com"])
    == ["x.new.com.", "x.new.com.", "y.new.com.", "com.", "none", "none"]
}

test "a name has its own end, though a lookup that gave up passed through it" {
  loaded = zones_of(["com.|{dname_chain("n", 257)}"])
  expect ends_of(loaded, ["x.n0.com", "x.n1.com", "x.n0.com"]) == ["none", "x.n257.com.", "none"]
}

test "every name ends where the plain resolver does" (seed: u32) {
  world = model.random_world(seed)
  starts = model.all_names()
  expected: List<Text> = starts.map(start => {
    way = world.follow(start, "A", true)
    if way.answer is "alias_loop" | "too_long" { return "none" }
    "{dotted(way.names.keys()[way.names.size - 1])}"
  })

  expect ends_of(zones_in(world), starts.map(start => dotted(start))) == expected
}
