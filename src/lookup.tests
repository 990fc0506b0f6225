import ./helpers { dname_chain, name, zones_in, zones_of }
import ./model

fn trace_of(loaded: [Str], written: Str, kind: Kind = records.a) -> Trace {
  look_up(zones_of(loaded), name(written), kind)
}

fn values(outcome: Outcome) -> List<Text> {
  if outcome is :records(found) { found.map(record => record.value()) } else { [] }
}

fn names_in(trace: Trace) -> Text { trace.descents.map(descent => "{descent.name}").join(" ") }

test "a missing name and a missing type are told apart" {
  loaded: List<Str> = ["com.|a.b TXT hello"]
  expect trace_of(loaded, each("a.b.com", "b.com", "com")).outcome() == :no_type
  expect trace_of(loaded, each("c.com", "c.a.b.com")).outcome() == :no_name
}

test "aliases are followed from zone to zone" {
  trace = trace_of(["com.|www CNAME a.old|old DNAME org.", "org.|* A 192.0.2.1"], "www.com")
  expect names_in(trace) == "www.com. a.old.com. a.org."
  expect values(trace.outcome()) == ["192.0.2.1"]
}

test "the last name in a chain decides the outcome" {
  loaded: List<Str> = ["com.|a CNAME gone|b CNAME @|c CNAME x.org."]
  expect trace_of(loaded, "a.com").outcome() == :no_name
  expect trace_of(loaded, "b.com").outcome() == :no_type
  expect trace_of(loaded, "c.com").outcome() == :unknown(none)
}

test "a question for a CNAME isn't followed" {
  loaded: List<Str> = ["com.|a CNAME a|old DNAME org."]
  expect values(trace_of(loaded, "a.com", records.cname).outcome()) == ["a.com."]
  expect values(trace_of(loaded, "x.old.com", records.cname).outcome()) == ["x.org."]
}

test "glue and wildcards don't answer for a zone that wasn't loaded" {
  loaded: List<Str> = ["com.|shop NS ns.shop|ns.shop A 192.0.2.1|* A 192.0.2.2"]
  expect trace_of(loaded, each("shop.com", "ns.shop.com", "x.shop.com")).outcome()
    == :unknown(name("shop.com"))
  expect trace_of(loaded, ".").outcome() == :unknown(none)
}

test "an answer from beyond a gap is unknown, even if an alias leads back out" {
  loaded: List<Str> = [".|com NS ns.|ns A 192.0.2.1", "shop.com.|www CNAME ns."]
  trace = trace_of(loaded, "www.shop.com")
  expect trace.outcome() == :unknown(name("com")) and values(trace.ending) == ["192.0.2.1"]
}

test "a loop is reported at the name that comes round again" {
  loaded: List<Str> = ["com.|in CNAME a|a CNAME b|b CNAME a|*.w CNAME x.w|p DNAME q|q DNAME p"]
  expect trace_of(loaded, "in.com").outcome() == :alias_loop(name("a.com"))
  expect names_in(trace_of(loaded, "in.com")) == "in.com. a.com. b.com."
  expect trace_of(loaded, "y.w.com").outcome() == :alias_loop(name("x.w.com"))
  expect trace_of(loaded, "x.p.com").outcome() == :alias_loop(name("x.p.com"))
}

test "a long chain isn't a loop" {
  var chain = "com.|n1000 A 192.0.2.1"
  for at in 0..1000 { chain.add("|n{at} CNAME n{at + 1}") }
  expect values(trace_of([chain], "n0.com").outcome()) == ["192.0.2.1"]
}

test "DNAME records can't keep a lookup going" {
  expect trace_of(["com.|a DNAME x.a"], "b.a.com").outcome() == :too_long

  // Each name becomes two of the one before, so this would take 2^40 rewrites.
  var doubling = "com.|n0 DNAME @"
  for at in 0..40 { doubling.add("|n{at + 1} DNAME n{at}.n{at}") }
  expect trace_of([doubling], "x.n40.com").outcome() == :too_many_rewrites
  expect trace_of([doubling], "x.n7.com").outcome() == :no_name
}

test "a lookup follows 256 rewrites in a row, and gives up at the next" {
  text = "com.|{dname_chain("n", 257)}|x.n257 A 192.0.2.1"
  expect values(trace_of([text], "x.n1.com").outcome()) == ["192.0.2.1"]
  expect trace_of([text], "x.n0.com").outcome() == :too_many_rewrites
}

test "a CNAME starts the count of rewrites again" {
  text = "com.|{dname_chain("m", 256)}|x.m256 CNAME x.n0|{dname_chain("n", 256)}|x.n256 A 192.0.2.1"
  expect values(trace_of([text], "x.m0.com").outcome()) == ["192.0.2.1"]
}

test "a DNAME may make a name of 255 bytes, and no longer" {
  text = "com.|a DNAME {"{"t".repeat(63)}.".repeat(3)}"
  expect trace_of([text], "{"x".repeat(61)}.a.com").outcome() == :unknown(none)
  expect trace_of([text], "{"x".repeat(62)}.a.com", each(records.a, records.cname)).outcome()
    == :too_long
}

fn as_model_says(outcome: Outcome) -> Text {
  match outcome {
    :records(_) => "records {values(outcome).join(" ")}"
    :no_type => "no_type"
    :no_name => "no_name"
    :unknown(none) => "unknown"
    :unknown(some(gap)) => "unknown {gap}"
    :alias_loop(_) => "alias_loop"
    :too_long | :too_many_rewrites => "too_long"
  }
}

test "every name gets the answer that the plain resolver gives" (seed: u32) {
  world = model.random_world(seed)
  loaded = zones_in(world)
  for written in model.all_names() {
    for kind in [records.a, records.ns, records.cname, records.ds] {
      trace = look_up(loaded, name(model.dotted(written)), kind)
      expect as_model_says(trace.outcome()) == world.resolve(written, kind.mnemonic(), false)
      expect as_model_says(trace.ending) == world.resolve(written, kind.mnemonic(), true)
    }
  }
}

test "the random worlds reach every outcome" {
  var reached = Set<Text>()
  for seed in 0..60 {
    world = model.random_world(u32(seed))
    for written in model.all_names() { reached.add(world.resolve(written, "A", false).cut(' ').0) }
  }

  expect reached.size == 6
}
