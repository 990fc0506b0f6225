// Small random worlds, and a slow, plain resolver for them. It works on one flat list of strings,
// and calls nothing of the program's.
import random

// Names are written as usual, but every label ends in a dot, so the root is "".
pub data Fact { apex: Text, owner: Text, kind: Text, value: Text }
pub data World { apexes: List<Text>, facts: List<Fact> }

const possible_apexes = ["", "a.", "b.", "a.a.", "b.a.", "a.b.a."]
const possible_labels = ["a.", "b.", "a.", "b.", "*."]
const possible_kinds = ["A", "A", "A", "AAAA", "NS", "NS", "CNAME", "CNAME", "DNAME", "DS"]

fn random_name(edit rng: random.Rng, top: Str, max_labels: Int) -> Text {
  var name: Text = top
  for _ in 0..rng.below(max_labels + 1) { name = "{possible_labels[rng.below(5)]}{name}" }
  name
}

pub fn random_world(seed: u32) -> World {
  var rng = random.new(seed), world = World { apexes: [], facts: [] }
  for apex in possible_apexes {
    if rng.below(2) == 0 { continue }

    world.apexes.push(apex)
    world.facts.push(Fact { apex, owner: apex, kind: "SOA", value: ". . 1 2 3 4 5" })
    for _ in 0..rng.below(10) {
      kind = possible_kinds[rng.below(possible_kinds.size)]
      value = match kind {
        "A" => "192.0.2.{rng.below(2)}"
        "AAAA" => "2001:db8::1"
        "DS" => "1"
        else => "{possible_labels[rng.below(2)]}{random_name(edit rng, "", 2)}"
      }

      world.try_adding(Fact { apex, owner: random_name(edit rng, apex, 2), kind, value })
    }
  }

  world
}

// A random world seldom has glue, or a server that's named in another zone. Here most zones are
// handed off to, and a few servers are shared among them all.
pub fn served_world(seed: u32) -> World {
  var rng = random.new(seed), world = World { apexes: [], facts: [] }
  for apex in possible_apexes {
    if rng.below(4) == 0 { continue }

    world.apexes.push(apex)
    world.facts.push(Fact { apex, owner: apex, kind: "SOA", value: ". . 1 2 3 4 5" })
    for owner in possible_apexes.filter(each => each.ends_with(apex)) {
      is_near = owner == apex or above(owner) == apex
      for _ in 0..if is_near { rng.below(3) } else { rng.below(6) / 5 } {
        server = "b.{possible_apexes[rng.below(possible_apexes.size)]}"
        world.try_adding(Fact { apex, owner, kind: "NS", value: server })
      }

      for _ in 0..rng.below(if owner == apex { 4 } else { 2 }) {
        (kind, value) = match rng.below(8) {
          0 => ("AAAA", "2001:db8::1")
          1 => ("CNAME", "a.")
          else => ("A", "192.0.2.{rng.below(2)}")
        }

        label = if rng.below(4) == 0 { "*." } else { "b." }
        world.try_adding(Fact { apex, owner: "{label}{owner}", kind, value })
      }
    }
  }

  world
}

// Adds MX and SRV records. Most point at a name that has a record somewhere.
pub fn with_mail(take world: World, seed: u32) -> World {
  var rng = random.new(Int(seed) + 1)
  for apex in copy world.apexes {
    for _ in 0..rng.below(6) {
      (kind, numbers) = if rng.below(2) == 0 { ("MX", "{rng.below(2)}") } else { ("SRV", "0 0 1") }
      target = if rng.below(3) == 0 {
        random_name(edit rng, "", 3)
      } else {
        copy world.facts[rng.below(world.facts.size)].owner
      }

      owner = random_name(edit rng, apex, 2)
      world.try_adding(Fact { apex, owner, kind, value: "{numbers} {dotted(target)}" })
    }
  }

  world
}

fn World.try_adding(edit self, take fact: Fact) {
  if @allows(fact) { @facts.push(fact) }
}

// Leaves out what a zone file can't have.
fn World.allows(self, fact: Fact) -> Bool {
  if fact.kind == "NS" and fact.owner.starts_with("*") { return false }

  @facts.all(
    other => other.apex != fact.apex
      or other.owner != fact.owner
      or not (other == fact
        or other.kind == "CNAME"
        or fact.kind == "CNAME"
        or (other.kind == "DNAME" and fact.kind == "DNAME"))
  )
}

pub fn dotted(name: Str) -> Str {
  if name.is_empty() { "." } else { name }
}

pub fn World.file(self, apex: Str) -> Text {
  own = @facts.filter(fact => fact.apex == apex)
  own.map(fact => "{dotted(fact.owner)} {fact.kind} {fact.value}").join("\n")
}

// Every name of up to three labels, with one label that no world has.
pub fn all_names() -> List<Text> {
  var found: List<Text> = [""]
  for at in 0..21 {
    for label in ["a.", "b.", "c.", "*."] { found.push("{label}{found[at]}") }
  }

  found
}

pub fn above(name: Str) -> Str { name.cut('.').1 else "" }

pub fn World.values(self, apex: Str, owner: Str, kind: Str) -> List<Text> {
  @facts
    .filter(fact => fact.apex == apex and fact.owner == owner and fact.kind == kind)
    .map(fact => fact.value)
}

pub fn World.addresses(self, apex: Str, owner: Str) -> List<Text> {
  @values(apex, owner, "A") + @values(apex, owner, "AAAA")
}

fn World.exists(self, apex: Str, name: Str) -> Bool {
  @facts.any(fact => fact.apex == apex and fact.owner.ends_with(name))
}

// Returns whether the fact's own zone has a handoff at or above it, or a DNAME above it.
pub fn World.hides(self, fact: Fact) -> Bool {
  @facts.any(
    other => other.apex == fact.apex
      and fact.owner.ends_with(other.owner)
      and ((other.kind == "NS" and other.owner != fact.apex)
        or (other.kind == "DNAME" and other.owner != fact.owner))
  )
}

// Returns whether this is a highest zone, or one that's asked hands off to it. The handoff may be
// to a zone above it that wasn't loaded.
pub fn World.is_asked(self, apex: Str) -> Bool {
  higher = @apexes.filter(each => each != apex and apex.ends_with(each))
  higher.is_empty()
    or higher.any(
      parent => @is_asked(parent)
        and @ask(parent, apex, "A").strip_prefix("cut ") is some(cut)
        and not higher.any(other => other.ends_with(cut))
    )
}

// "next NAME" is an alias, and "cut NAME" a handoff.
pub fn World.ask(self, apex: Str, name: Str, kind: Str) -> Text {
  diversion = @facts
    .filter(
      fact => fact.apex == apex
        and name.ends_with(fact.owner)
        and ((fact.kind == "NS"
            and fact.owner != apex
            and not (fact.owner == name and kind == "DS"))
          or (fact.kind == "DNAME" and fact.owner != name))
    )
    .sorted_by(fact => (fact.owner.size, fact.kind != "NS"))

  if diversion.first() is some(fact) {
    if fact.kind == "NS" { return "cut {fact.owner}" }

    renamed = "{name.trim_suffix(fact.owner)}{fact.value}"
    if renamed.size >= 255 { return "too_long" }
    return if kind == "CNAME" { "records {renamed}" } else { "next {renamed}" }
  }

  var encloser = name
  while not @exists(apex, encloser) { encloser = above(encloser) }
  source: Text = if encloser == name { name } else { "*.{encloser}" }
  if not @exists(apex, source) { return "no_name" }

  found = @values(apex, source, kind)
  if not found.is_empty() { return "records {found.join(" ")}" }
  if @values(apex, source, "CNAME") is [target] { "next {target}" } else { "no_type" }
}

// `names` has the name that was asked, and each that an alias led to.
pub data Way { names: Set<Text>, answer: Text }

// With `crosses_gaps`, a zone that wasn't loaded is supposed to hand off to those beneath it. An
// unknown answer is followed by the zone that it lacks, if one was handed off to.
pub fn World.follow(self, name: Str, kind: Str, crosses_gaps: Bool) -> Way {
  var current: Text = name, names = Set<Text>()
  while names.add(current) {
    var reply = "unknown", reached = ""
    for apex in @apexes {
      if not current.ends_with(apex) or not apex.ends_with(reached) { continue }
      if kind == "DS" and apex == current and apex != "" { continue }

      reply = @ask(apex, current, kind)
      cut = reply.strip_prefix("cut ") else break
      if not crosses_gaps and not @apexes.has(cut) { break }
      reached = cut
    }

    current = reply.strip_prefix("next ")
      else return Way { names, answer: reply.replace("cut ", "unknown ") }
  }

  Way { names, answer: "alias_loop" }
}

pub fn World.resolve(self, name: Str, kind: Str, crosses_gaps: Bool) -> Text {
  @follow(name, kind, crosses_gaps).answer
}

// Returns the server's own zone, if that's loaded and has other addresses than the parent's glue.
pub fn World.home_against_glue(self, parent: Str, server: Str) -> Text? {
  var home: Text = parent
  while @apexes.has(home) and @ask(home, server, "A").strip_prefix("cut ") is some(cut) {
    home = cut
  }

  glue = @addresses(parent, server)
  if glue.is_empty() or home == parent or not @apexes.has(home) { return none }

  published = ["A", "AAAA"].flat_map(kind => {
    (@ask(home, server, kind).strip_prefix("records ") else "").words().map(word => "{word}")
  })

  if glue.sorted() == published.sorted() { none } else { home }
}
