// Puts a lookup into words: the answer first, and then the way to it.
import ./ledger { Ledger }
import ./lookup { Outcome, Trace }
import ./names { Name }
import ./records { Kind, Record }
import ./replies { Holding, Reply }
import ./zone { Zone, is_under }
import ./zones { Descent, Zones }

pub type Tone = plain | muted | heading | good | bad | unsure | warning

pub data Line { indent: Size = 0, tone: Tone = :plain, text: Text = "" }

pub type Page { pub readonly title: Text, pub readonly lines: List<Line> = [] }

pub fn Page.new(take title: Text) -> Page { Page { title } }

pub fn Page.say(edit self, indent: Size, tone: Tone, take text: Text) {
  @lines.push(Line { indent, tone, text })
}

pub fn Page.begin_section(edit self, take title: Text) {
  @lines.push(Line {})
  @say(0, :heading, title)
}

// `warnings` has what's wrong with each zone's servers or its handoff, by the zone's apex.
pub fn Page.explain(
  edit self,
  loaded: Zones,
  ledger: Ledger,
  name: Name,
  kind: Kind,
  warnings: Map<Name, List<Text>> = Map(),
) {
  claim terminates
  claim (old @lines).is_prefix_of(@lines)

  // The first thing that's said is the outcome of this very lookup.
  claim @lines.get((old @lines).size) is some(first)
    and announces(first.text, lookup.look_up(loaded, name, kind).outcome())

  claim warns_of(@lines, lookup.look_up(loaded, name, kind), warnings)

  trace = lookup.look_up(loaded, name, kind)
  @add_verdict(loaded, trace)
  @add_warnings(trace, warnings)
  for at, descent in trace.descents {
    @begin_section("{if at == 0 { "Down to" } else { "Then from the top to" }} {descent.name}")
    @add_descent(loaded, ledger, descent, kind)
  }

  @add_published(loaded, name)
}

fn Page.add_verdict(edit self, loaded: Zones, trace: Trace) {
  outcome = trace.outcome()
  @add_outcome(loaded, trace, outcome, 0)
  if outcome is :unknown(_) and trace.ending is not :unknown(_) {
    @say(0, :muted, "If the missing zones hand off to the loaded ones beneath them, it would be:")
    @add_outcome(loaded, trace, trace.ending, 2)
  }
}

fn Page.add_outcome(edit self, loaded: Zones, trace: Trace, outcome: Outcome, indent: Size) {
  (tone, text) = headline(loaded, trace.last_name(), trace.kind, outcome)
  @say(indent, tone, text)
  if outcome is :records(found) {
    for record in found { @say(indent + 2, :plain, describe(record)) }
  }
}

fn headline(loaded: Zones, name: Name, kind: Kind, outcome: Outcome) -> (Tone, Text) {
  claim announces(result.1, outcome)

  match outcome {
    :records(found) => (:good, "ANSWER: {name} has {found.size.with_noun("record", "records")}.")
    :no_type => (:unsure, "NO SUCH TYPE (NODATA): {name} has no {kind.mnemonic()} record.")
    :no_name => (:bad, "NO SUCH NAME (NXDOMAIN): {name} doesn't exist.")
    :unknown(some(gap)) => (:unsure, "UNKNOWN: the zone {gap} wasn't loaded.")
    :unknown(none) if loaded.by_apex.has(name) => (
      :unsure,
      "UNKNOWN: {name} has its {kind.mnemonic()} records in its parent, which wasn't loaded.",
    )
    :unknown(none) => (:unsure, "UNKNOWN: no zone that holds {name} was loaded.")
    :alias_loop(again) => (:bad, "ALIAS LOOP: the aliases come back to {again}")
    :too_long => (:bad, "NAME TOO LONG (YXDOMAIN): a DNAME takes it past 255 bytes.")
    :too_many_rewrites =>
      (:bad, "GAVE UP: over {lookup.max_rewrites_in_a_row} DNAME rewrites in a row.")
  }
}

// Each kind of outcome begins with words of its own, so that none can be read as another.
pub spec fn announces(text: Str, outcome: Outcome) -> Bool {
  match outcome {
    :records(_) => text.starts_with("ANSWER")
    :no_type => text.starts_with("NO SUCH TYPE")
    :no_name => text.starts_with("NO SUCH NAME")
    :unknown(some(gap)) => text == "UNKNOWN: the zone {gap} wasn't loaded."
    :unknown(none) => text.starts_with("UNKNOWN")
    :alias_loop(again) => text == "ALIAS LOOP: the aliases come back to {again}"
    :too_long => text.starts_with("NAME TOO LONG")
    :too_many_rewrites => text.starts_with("GAVE UP")
  }
}

// The records may imply an answer that a resolver would never get to, so these follow it at once.
fn Page.add_warnings(edit self, trace: Trace, warnings: Map<Name, List<Text>>) {
  claim (old @lines).is_prefix_of(@lines) and warns_of(@lines, trace, warnings)

  sentences = warnings_at(troubled_zones(trace, warnings), warnings).keys()
  if not sentences.is_empty() { @begin_section("Faults on the way") }
  for at, sentence in sentences {
    invariant every said in sentences[..at] { has_warning(@lines, said) }

    @say(1, :warning, "! {sentence}")
  }
}

// Several zones may suffer from one fault, which is said once.
fn warnings_at(apexes: Set<Name>, warnings: Map<Name, List<Text>>) -> Set<Text> {
  claim every apex in apexes {
    every sentence in warnings[apex] { result.has(sentence) }
  }

  var sentences = Set<Text>()
  for apex in apexes { sentences.extend(warnings[apex]) }
  sentences
}

fn troubled_zones(trace: Trace, warnings: Map<Name, List<Text>>) -> Set<Name> {
  claim every apex: Name {
    result.has(apex) == (warnings.has(apex) and is_on_the_way(apex, trace))
  }

  var troubled = Set<Name>()
  for descent in trace.descents {
    for depth in 0..descent.name.depth() + 1 {
      above = descent.name.ancestor(depth)
      if warnings.has(above) { troubled.add(above) }
    }
  }

  troubled
}

// The zone is at or above the name that was asked, or one that an alias led to.
spec fn is_on_the_way(apex: Name, trace: Trace) -> Bool {
  any descent in trace.descents { is_under(descent.name, apex) }
}

pub spec fn warns_of(lines: [Line], trace: Trace, warnings: Map<Name, List<Text>>) -> Bool {
  every apex, sentences in warnings {
    if is_on_the_way(apex, trace) {
      every sentence in sentences { has_warning(lines, sentence) }
    }
  }
}

spec fn has_warning(lines: [Line], sentence: Text) -> Bool {
  any line in lines { line.text == "! {sentence}" }
}

fn Page.add_descent(edit self, loaded: Zones, ledger: Ledger, descent: Descent, kind: Kind) {
  first = descent.visits.first() else return @say(1, :unsure, "There's no loaded zone to ask.")
  if first.apex != names.root() {
    @say(1, :muted, "No zone above {first.apex} was loaded, so the way to it is taken on trust.")
  }

  for visit in descent.visits {
    asked = loaded.zone_at(visit.apex)
    @say(1, :plain, "In the zone {visit.apex} from {ledger.path_of(visit.apex)}")
    @add_reply(asked, descent.name, kind, visit.reply)
    if visit.reply is :handoff(cut) and not loaded.by_apex.has(cut) {
      @say(1, :unsure, "The zone {cut} wasn't loaded.")
    }
  }
}

fn Page.add_reply(edit self, asked: Zone, name: Name, kind: Kind, reply: Reply) {
  match reply {
    :handoff(cut) => {
      @add_labels(asked, cut, "is handed off to")
      for server in asked.servers_at(cut) {
        addresses = asked.addresses_at(server).map(address => "  {address}")
        @say(5, :plain, "{server}{addresses.join("")}")
      }
    }
    :redirect(owner, target) => {
      @add_labels(asked, owner, "has a DNAME, so names beneath it move to {target}")
    }
    :found(source, holding) if source == name => {
      @add_labels(asked, name, describe_holding(asked, source, kind, holding))
    }
    :found(source, holding) => {
      @add_labels(asked, name.ancestor(source.depth()), "doesn't exist")
      @say(
        5,
        :plain,
        "The wildcard {source} stands in, and {describe_holding(asked, source, kind, holding)}",
      )
    }
    :no_name(encloser) => {
      @add_labels(asked, name.ancestor(encloser.depth() + 1), "doesn't exist")
      @say(5, :plain, "There's no wildcard {encloser.wildcard()} to stand in.")
      if blocked_wildcard(asked, encloser) is some(wildcard) {
        @say(5, :plain, "{wildcard} doesn't reach past a name that exists.")
      }
    }
  }
}

// Adds a line for each label from the apex down to `stop`, and says `news` of the last.
fn Page.add_labels(edit self, asked: Zone, stop: Name, news: Str) {
  if stop == asked.apex { return @say(3, :plain, "• its apex {news}") }

  for depth in asked.apex.depth() + 1..stop.depth() {
    why = if asked.records_at(stop.ancestor(depth)).is_empty() {
      ", only because names lie beneath it"
    } else {
      ""
    }

    @say(3, :plain, "↓ {stop.labels[depth - 1]} exists{why}")
  }

  @say(3, :plain, "↓ {stop.labels[stop.depth() - 1]} {news}")
}

fn describe_holding(asked: Zone, source: Name, kind: Kind, holding: Holding) -> Text {
  held = asked.records_at(source)
  match holding {
    :records(found) =>
      "has {found.size} {kind.mnemonic()} {if found.size == 1 { "record" } else { "records" }}"
    :alias(target) => "is an alias (CNAME) for {target}"
    :no_type if held.is_empty() => "exists only because names lie beneath it"
    :no_type => "has no {kind.mnemonic()}, only {records.mnemonics_of(held).join(", ")}"
  }
}

// Finds a wildcard higher up, which the user may have expected to answer.
fn blocked_wildcard(asked: Zone, encloser: Name) -> Name? {
  for depth in reverse asked.apex.depth()..encloser.depth() {
    wildcard = encloser.ancestor(depth).wildcard()
    if asked.has(wildcard) { return wildcard }
  }

  none
}

// Lists what every file has at this name, whether or not a lookup would get there.
fn Page.add_published(edit self, loaded: Zones, name: Name) {
  for apex in loaded.around(name) {
    held = loaded.zone_at(apex).records_at(name)
    if held.is_empty() { continue }

    @begin_section("Listed at this name in the zone {apex}")
    for record in held { @say(1, :plain, describe(record)) }
  }
}

fn describe(record: Record) -> Text {
  ttl = if record.ttl is some(seconds) { "  (TTL {seconds})" } else { "" }
  "{record.kind().mnemonic().pad_end(5)} {record.value()}{ttl}"
}
