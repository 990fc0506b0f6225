import ./helpers { dname_chain, name, loader_in, loader_of }
import ./load { Loader }
import ./model

fn explain(loader: Loader, asked: Name, kind: Kind) -> Page {
  var page = Page.new("")
  page.explain(loader.zones, loader.ledger, asked, kind)
  page
}

fn page_for(loaded: [Str], written: Str, kind: Kind = records.a) -> Text {
  page = explain(loader_of(loaded), name(written), kind)
  page.lines.map(line => "{" ".repeat(line.indent)}{line.text}").join("\n")
}

test "the answer comes first, and then each handoff, alias and wildcard" {
  loaded: List<Str> = [
    ".|com NS ns.com.|ns.com A 192.0.2.1",
    "com.|www.shop CNAME a.cdn|*.cdn 5 A 192.0.2.2",
  ]

  expect page_for(loaded, "www.shop.com") == """
    ANSWER: a.cdn.com. has 1 record.
      A     192.0.2.2  (TTL 5)

    Down to www.shop.com.
     In the zone . from test
       ↓ com is handed off to
         ns.com.  192.0.2.1
     In the zone com. from test
       ↓ shop exists, only because names lie beneath it
       ↓ www is an alias (CNAME) for a.cdn.com.

    Then from the top to a.cdn.com.
     In the zone . from test
       ↓ com is handed off to
         ns.com.  192.0.2.1
     In the zone com. from test
       ↓ cdn exists, only because names lie beneath it
       ↓ a doesn't exist
         The wildcard *.cdn.com. stands in, and has 1 A record

    Listed at this name in the zone com.
     CNAME a.cdn.com.  (TTL 60)
    """
}

test "a missing name and a missing type read differently" {
  loaded: List<Str> = ["com.|* A 192.0.2.1|a.b TXT hi"]
  expect page_for(loaded, "a.b.com").starts_with("NO SUCH TYPE (NODATA): a.b.com. has no A record.")
  expect page_for(loaded, "a.b.com").contains("↓ a has no A, only TXT")
  expect page_for(loaded, "b.com").contains("↓ b exists only because names lie beneath it")
  expect page_for(loaded, "x.y.b.com") == """
    NO SUCH NAME (NXDOMAIN): x.y.b.com. doesn't exist.

    Down to x.y.b.com.
     No zone above com. was loaded, so the way to it is taken on trust.
     In the zone com. from test
       ↓ b exists, only because names lie beneath it
       ↓ y doesn't exist
         There's no wildcard *.b.com. to stand in.
         *.com. doesn't reach past a name that exists.
    """
}

test "an unknown answer says which zone is needed" {
  loaded: List<Str> = ["com.|shop NS ns.org."]
  expect page_for(loaded, "x.shop.com")
    .starts_with("UNKNOWN: the zone shop.com. wasn't loaded.\n\n")
  expect page_for(loaded, "org").starts_with("UNKNOWN: no zone that holds org. was loaded.")
  expect page_for(loaded, "com", records.ds)
    .starts_with("UNKNOWN: com. has its DS records in its parent")
}

test "an answer from beyond a gap is only a condition" {
  page = page_for([".|com NS ns.org.", "shop.com.|@ A 192.0.2.1"], "shop.com")
  expect page.starts_with("UNKNOWN: the zone com. wasn't loaded.\nIf the missing zones")
  expect page.contains("  ANSWER: shop.com. has 1 record.")
    and page.contains("• its apex has 1 A record")
}

test "of several missing zones, the first on the way is named" {
  loaded: List<Str> = [
    ".|com NS ns.|org NS ns.|net NS ns.",
    "shop.com.|a CNAME a.cdn.org.|b CNAME net.",
    "cdn.org.|a A 192.0.2.1",
  ]
  expect page_for(loaded, each("a.shop.com", "b.shop.com"))
    .starts_with("UNKNOWN: the zone com. wasn't loaded.\n")
}

test "aliases that never end say how" {
  loaded: List<Str> = ["com.|a CNAME a|b DNAME x.b"]
  expect page_for(loaded, "a.com").starts_with("ALIAS LOOP: the aliases come back to a.com.")
  expect page_for(loaded, "y.b.com").starts_with("NAME TOO LONG")
  expect page_for(loaded, "y.b.com")
    .contains("↓ b has a DNAME, so names beneath it move to x.b.com.")
}

test "a lookup that gave up isn't called a loop" {
  page = page_for(["com.|{dname_chain("n", 257)}"], "x.n0.com")
  expect page.starts_with("GAVE UP: over 256 DNAME rewrites in a row.\n")
  expect not page.lower_ascii().contains("loop")
}

table first_words(outcome: Str) -> Str {
  "records"    => "ANSWER"
  "no_type"    => "NO SUCH TYPE"
  "no_name"    => "NO SUCH NAME"
  "unknown"    => "UNKNOWN"
  "alias_loop" => "ALIAS LOOP"
  else         => "NAME TOO LONG"
}

test "the headline is the plain resolver's answer" (seed: u32) {
  set_time_limit(120s)
  world = model.random_world(seed)
  loader = loader_in(world)
  for written in model.all_names() {
    for kind in [records.a, records.ds] {
      expected = world.resolve(written, kind.mnemonic(), false)
      page = explain(loader, name(model.dotted(written)), kind)
      expect page.lines[0].text.starts_with(first_words(expected.cut(' ').0))
      if expected.strip_prefix("unknown ") is some(gap) {
        expect page.lines[0].text == "UNKNOWN: the zone {gap} wasn't loaded."
      }
    }
  }
}

test "a page warns of each zone above any name on its way, once, and of no other" (seed: u32) {
  set_time_limit(120s)
  world = model.random_world(seed)
  loader = loader_in(world)
  warnings = Map.of(world.apexes, apex => (name(model.dotted(apex)), List.filled(1, "at {apex}")))
  for written in model.all_names() {
    var page = Page.new("")
    page.explain(loader.zones, loader.ledger, name(model.dotted(written)), records.a, warnings)

    passed = world.follow(written, "A", true).names
    expected = world.apexes.filter(apex => passed.any(each => each.ends_with(apex)))
    expect page.lines.filter(line => line.tone is :warning).map(line => line.text).sorted()
      == expected.map(apex => "! at {apex}").sorted()
  }
}

test "the verdict has the plain resolver's last name and records, if only as a condition" (
  seed: u32,
) {
  set_time_limit(120s)
  world = model.random_world(seed)
  loader = loader_in(world)
  for written in model.all_names() {
    way = world.follow(written, "A", true)
    if way.answer.cut(' ').0 is not "records" | "no_type" | "no_name" { continue }

    lines = explain(loader, name(model.dotted(written)), records.a).lines.map(line => line.text)
    verdict = lines[
      if world.resolve(written, "A", false) == way.answer { 0 } else { 2 }..lines.find("") else 0
    ]
    last_name = model.dotted(way.names.keys()[way.names.size - 1])
    expect verdict[0].starts_with(first_words(way.answer.cut(' ').0))
      and verdict[0].contains(": {last_name} ")
    expect verdict[1..] == (way.answer.cut(' ').1 else "").words().map(address => "A     {address}")
  }
}
