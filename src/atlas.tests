import random
import tasks
import ./helpers
import ./model { dotted }

test "stale glue is a warning in the server's zone and in each that it serves, and no other" (
  seed: u32,
) {
  world = model.served_world(seed)
  var expected = Set<Text>()
  for fact in world.facts {
    if fact.kind != "NS" { continue }

    home = world.home_against_glue(fact.apex, fact.value) else continue
    news = "{dotted(fact.apex)} {fact.value}"
    expected.add("{home} {news}")
    if world.ask(fact.apex, fact.owner, "NS") == "cut {fact.owner}" {
      expected.add("{fact.owner} {news}")
    }
  }

  var warned = Set<Text>()
  for apex, sentences in Atlas.new(helpers.loader_in(world)).warnings {
    for sentence in sentences {
      (parent, some(rest)) = sentence.cut_text(" has the glue ") else continue
      server = (rest.cut_text(" for ").1 else "").cut(',').0
      warned.add("{apex} {parent} {server}")
    }
  }

  expect warned == expected
}

// Loads one zone with no more memory than this, and returns how many names lie directly beneath it.
fn load_within(memory: Int, apex: Str, records_text: Str) -> Int {
  text = "{apex} SOA ns admin 1 2 3 4 5\n{records_text}"
  tasks.isolated(limits: tasks.Limits { memory }, () => {
    var loader = Loader.new()
    loader.add_contents("test", text)
    Atlas.new(loader).labels_beneath(helpers.name(apex)).size
  })
}

test "the reverse zone of 2,000 IPv6 hosts loads in 25 MB" {
  var rng = random.new(1)
  hosts = List.filled_by(2000, at => {
    "{List.filled_by(20, _ => rng.below(16).hex(1)).join(".")} PTR h{at}.test."
  })

  expect load_within(25_000_000, "1.0.0.0.8.b.d.0.1.0.0.2.ip6.arpa.", hosts.join("\n")) == 16
}

test "memory grows in step with the labels in a file, however deep and bushy its names are" {
  (depth, spread) = (each(1, 4, 30, 120), each(2, 16))
  var rng = random.new(1)
  owners = List.filled_by(12_000 / depth, at => {
    "h{at}.{List.filled_by(depth, _ => rng.below(spread).hex(1)).join(".")}"
  })

  text = owners.map(owner => "{owner} A 192.0.2.1").join("\n")
  expect load_within(600 * owners.size * (depth + 2), "test.", text) == spread
}

// Returns DNAME records that never stop rewriting the names beneath in0 or x.n0. Some only lead in.
// The rest may lengthen the name, and may take it on only because of its label x.
fn dname_loop(edit rng: random.Rng) -> Text {
  (lead_count, size) = ([0, 1, 100][rng.below(3)], [1, 2, 3, 40, 300][rng.below(5)])
  var text = "{helpers.dname_chain("in", lead_count)}|in{lead_count} DNAME x.n0"
  (growth, needs_x) = (["", "g."][rng.below(2)], rng.below(2) == 0)
  for at in 0..size {
    next = "n{(at + 1) % size}"
    text.add(
      if needs_x {
        "|n{at} DNAME m{at}|x.m{at} DNAME {growth}x.{next}"
      } else {
        "|n{at} DNAME {growth}{next}"
      }
    )
  }

  text.replace("|", "\n")
}

test "records that lead into any loop of DNAMEs load without delay" (seed: u32) {
  set_time_limit(120s)
  var rng = random.new(seed)
  kind = ["CNAME", "DNAME", "MX", "SRV"][rng.below(4)]
  numbers = match kind {
    "MX" => "1 "
    "SRV" => "1 2 3 "
    else => ""
  }

  target = "{["h$", "h.g$"][rng.below(2)]}.{["in0", "x.n0"][rng.below(2)]}"
  text =
    "a. SOA . . 1 2 3 4 5\n{dname_loop(edit rng)}\n$GENERATE 1-2000 c$ {kind} \"{numbers}{target}\""

  (loop_count, dead_count) = tasks.isolated(limits: tasks.Limits { cpu: :total(200ms) }, () => {
    var loader = Loader.new()
    loader.add_contents("test", text)
    atlas = Atlas.new(loader)
    (
      atlas.faults_in(:alias_loops).count(fault => fault.subject.labels[1].starts_with("c")),
      atlas.faults_in(:dead_ends).size,
    )
  })

  expect loop_count == (if numbers.is_empty() { 2000 } else { 0 }) and dead_count == 0
}

test "the labels beneath a name are those that lead to a record in any zone" (seed: u32) {
  world = model.random_world(seed)
  atlas = Atlas.new(helpers.loader_in(world))
  for above in model.all_names() {
    expected = ["*", "a", "b"].filter(
      label => world.facts.any(fact => fact.owner.ends_with("{label}.{above}"))
    )

    expect atlas.labels_beneath(helpers.name(dotted(above))).join(" ") == expected.join(" ")
  }
}
