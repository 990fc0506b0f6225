import ./helpers { name }

const note = Record { data: :other(records.txt, "hello") }

// This has the names of the example in RFC 4592, 2.2.1, and some aliases.
fn example() -> Zone {
  var zone = Zone.new(name("example"), Record { data: :authority(1, "") })
  for owner in ["*", "sub.*", "host1", "_ssh._tcp.host1", "_ssh._tcp.host2", "glue.subdel"] {
    zone.add(name("{owner}.example"), note)
  }

  zone.add(name("example"), Record { data: :server(name("ns.example.net")) })
  zone.add(name("subdel.example"), Record { data: :server(name("ns.example.net")) })
  zone.add(name("www.example"), Record { data: :alias(name("host1.example")) })
  zone.add(name("old.example"), Record { data: :redirect(name("new")) })
  zone.add(name("leaf.*.empty.example"), note)
  zone
}

fn ask(written: Str, kind: Kind = records.txt) -> Reply { reply(example(), name(written), kind) }

test "a wildcard answers for names that don't exist, at any depth" {
  asked = each("host3.example", "foo.bar.example")
  expect ask(asked) == :found(name("*.example"), :records([note]))
  expect ask(asked, records.a) == :found(name("*.example"), :no_type)
}

test "a wildcard doesn't answer for a name that exists" {
  asked = each("host1.example", "sub.*.example", "host2.example", "_tcp.host2.example")
  expect ask(asked, records.a) == :found(name(asked), :no_type)
}

test "a wildcard doesn't reach beneath a name that exists" {
  expect ask("_telnet._tcp.host1.example") == :no_name(name("_tcp.host1.example"))
  expect ask("ghost.*.example") == :no_name(name("*.example"))
}

test "a wildcard that only has names beneath it answers with no records" {
  expect ask("x.empty.example") == :found(name("*.empty.example"), :no_type)
}

test "a handoff hides what lies beneath it, but the parent keeps the DS record" {
  cut = name("subdel.example")
  expect ask(each("subdel.example", "glue.subdel.example", "x.subdel.example")) == :handoff(cut)
  expect ask("subdel.example", records.ns) == :handoff(cut)
  expect ask("subdel.example", records.ds) == :found(cut, :no_type)
  expect ask("x.subdel.example", records.ds) == :handoff(cut)
}

test "an alias is the answer only if it's what was asked for" {
  expect ask("www.example") == :found(name("www.example"), :alias(name("host1.example")))
  expect ask("www.example", records.cname) is :found(_, :records([_]))
}

test "a DNAME redirects the names beneath it, and not its own" {
  expect ask("a.b.old.example") == :redirect(name("old.example"), name("new"))
  expect ask("old.example") == :found(name("old.example"), :no_type)
}
