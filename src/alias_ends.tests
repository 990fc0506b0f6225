import random
import ./helpers { dname_chain, name, zones_in, zones_of }
import ./model { dotted }

fn ends_of(loaded: Zones, starts: [Str]) -> List<Text> {
  var known = Known {}
  starts.map(start => {
    end = end_of(loaded, name(start), edit known) else return "none"
    "{end.name}"
  })
}

test "a chain that joins an earlier one has the same end" {
  loaded = zones_of(["com.|a CNAME b|b CNAME x.old|old DNAME new|c CNAME b|p CNAME p|q CNAME p"])
  expect ends_of(loaded, ["a.com", "c.com", "y.old.com", "com", "p.com", "q.com"])
    == ["x.new.com.", "x.new.com.", "y.new.com.", "com.", "none", "none"]
}

test "a name has its own end, though a lookup that gave up passed through it" {
  loaded = zones_of(["com.|{dname_chain("n", 257)}"])
  expect ends_of(loaded, ["x.n0.com", "x.n1.com", "x.n0.com"]) == ["none", "x.n257.com.", "none"]
}

test "every name ends where the plain resolver does" (seed: u32) {
  world = model.random_world(seed)
  starts = model.all_names()
  expected: List<Text> = starts.map(start => {
    way = world.follow(start, "A", true)
    if way.answer is "alias_loop" | "too_long" { return "none" }
    "{dotted(way.names.keys()[way.names.size - 1])}"
  })

  expect ends_of(zones_in(world), starts.map(start => dotted(start))) == expected
}

test "a name that loops or grows too long doesn't speak for others beneath its DNAME" {
  long = "{"t".repeat(63)}.".repeat(3)
  loaded = zones_of(["com.|old DNAME new|x.new DNAME x.old|far DNAME {long}"])
  expect ends_of(loaded, ["a.x.old.com", "a.old.com", "x.old.com", "b.a.x.old.com"])
    == ["none", "a.new.com.", "x.new.com.", "none"]
  expect ends_of(loaded, ["{"y".repeat(62)}.far.com", "y.far.com"]) == ["none", "y.{long}"]
}

// Most labels are one of two, so that DNAMEs often lead to each other.
fn tangled_name(edit rng: random.Rng, max_labels: Int) -> Text {
  labels = ["a.", "b.", "a.", "b.", "c.", "{"l".repeat(63)}."]
  "{List.filled_by(1 + rng.below(max_labels), _ => labels[rng.below(labels.size)]).join("")}com."
}

test "among tangled DNAMEs, every name ends where its own lookup does" (seed: u32) {
  var rng = random.new(seed), lines = Map<Text, Text>()
  for _ in 0..1 + rng.below(8) {
    owner = tangled_name(edit rng, 2)
    target = if rng.below(8) == 0 { "com." } else { tangled_name(edit rng, 3) }
    lines[owner] = "{owner} {if rng.below(5) == 0 { "CNAME" } else { "DNAME" }} {target}"
  }

  loaded = zones_of(["com.|{lines.values().join("|")}"])
  starts = List.filled_by(30, _ => "{["", "*.", "a."][rng.below(3)]}{tangled_name(edit rng, 3)}")
  expected: List<Text> = starts.map(start => {
    trace = lookup.look_up(loaded, name(start), records.a)
    if trace.ending is :alias_loop(_) | :too_long | :too_many_rewrites { return "none" }
    "{trace.last_name()}"
  })

  expect ends_of(loaded, starts.map(start => start[..])) == expected
}
