// Writes a random world's zone as a person might, choosing at random among the ways to spell each
// part. Like the model, it calls nothing of the program's.
import random
import ./model { Fact, World, above, dotted }

// An entry may take several lines. `listing` has each record's owner, TTL, type and data in full.
// `doubtful_lines` have a record, above any $ORIGIN, whose name is the zone's or ends in it, but
// has no last dot.
pub data Draft {
  entries: List<Text> = [],
  listing: List<Text> = [],
  doubtful_lines: List<Int> = [],
}

type Scribe {
  rng: random.Rng,
  draft: Draft = Draft {},
  origin: Text,
  has_origin_line: Bool = false,
  owes_dotless_soa: Bool,
  owner: Text? = none,
  // The first origin is the zone's own name, which the SOA has to state without relying on that.
  is_origin_stated: Bool = false,
  is_owner_stated: Bool = false,
  default_ttl: Int? = none,
  last_ttl: Int? = none,
}

// With `is_export`, the SOA has no $ORIGIN above it, and its name has no last dot.
pub fn draft_of(world: World, apex: Str, seed: u32, is_export: Bool = false) -> Draft {
  var scribe = Scribe { rng: random.new(seed), origin: apex, owes_dotless_soa: is_export }
  var facts = world.facts.filter(fact => fact.apex == apex)
  scribe.rng.shuffle(edit facts)
  for fact in facts {
    if scribe.one_in(3) and not scribe.owes_dotless_soa { scribe.set_origin(fact) }
    if scribe.one_in(8) { scribe.set_ttl() }
    if scribe.one_in(5) {
      scribe.add(scribe.pick(["", " \t", "; a. A 192.0.2.9 (", "  ; \""]))
    }

    // A transfer's signature is no part of the zone, whatever its key is called.
    if scribe.one_in(8) {
      key = scribe.pick(["key.", dotted(fact.owner)])
      scribe.add("{key} 0 {scribe.pick(["ANY TSIG", "any tsig"])} hmac-md5. 1 300 0")
    }

    scribe.add_record(fact)
  }

  scribe.draft
}

// Returns the lines that dig prints for the zone's transfer, from its heading to its closing SOA
// and any signature of that.
pub fn transfer_of(world: World, apex: Str, seed: u32) -> List<Text> {
  var rng = random.new(seed), lines: List<Text> = ["; <<>> DiG 9.18.24 <<>> {dotted(apex)} AXFR"]
  facts = world.facts.filter(fact => fact.apex == apex)
  for fact in facts + facts.filter(each => each.kind == "SOA") {
    lines.push("{dotted(fact.owner)}\t60\tIN\t{fact.kind}\t{fact.value}")
    if rng.below(4) == 0 { lines.push("key.\t0\tANY\tTSIG\thmac-md5. 1 300 0") }
  }

  ending = if rng.below(2) == 0 { "\n" } else { "\r\n" }
  lines.map(line => "{line}{ending}")
}

fn Scribe.one_in(edit self, count: Int) -> Bool { @rng.below(count) == 0 }

fn Scribe.pick(edit self, choices: [Str]) -> Text { choices[@rng.below(choices.size)] }

fn Scribe.add(edit self, entry: Str) {
  ending = @pick(["\n", "\n", "\r\n", " ; ) b. NS a.\n", ";\r\n"])
  @draft.entries.push("{entry}{ending}")
}

fn Scribe.set_origin(edit self, fact: Fact) {
  origin = @pick([fact.apex, fact.owner, above(fact.owner), "", "b."])
  spelled = @spell_name(origin)
  @add("{@pick(["$ORIGIN", "$origin"])} {spelled}")
  (@origin, @is_origin_stated) = (origin, @is_stated(spelled))
  @has_origin_line = true
}

// An empty spelling stands for the last owner.
fn Scribe.is_stated(self, spelled: Str) -> Bool {
  if spelled.is_empty() { @is_owner_stated } else { spelled.ends_with(".") or @is_origin_stated }
}

fn Scribe.set_ttl(edit self) {
  minutes = @rng.below(9)
  @add("$TTL {@spell_minutes(minutes)}")
  @default_ttl = minutes * 60
}

fn Scribe.add_record(edit self, fact: Fact) {
  var owner = if @owner == fact.owner and not @one_in(4) { "" } else { @spell_name(fact.owner) }
  if fact.kind == "SOA" and not @is_stated(owner) { owner = dotted(fact.owner) }
  if fact.kind == "SOA" and @owes_dotless_soa {
    owner = @spell_letters(fact.owner.trim_suffix("."))
    @owes_dotless_soa = false
  } else if not @has_origin_line
      and fact.owner.ends_with(fact.apex.repeat(2))
      and owner != ""
      and owner != "@"
      and not owner.ends_with(".") {
    @draft.doubtful_lines.push(@draft.entries.join("").count("\n") + 1)
  }

  (@owner, @is_owner_stated) = (fact.owner, @is_stated(owner))

  var words = List<Text>(), ttl = @default_ttl else @last_ttl
  if @one_in(2) { words.push(@pick(["IN", "in", "CLASS1"])) }
  if @one_in(3) {
    minutes = @rng.below(9)
    words.push(@spell_minutes(minutes))
    (ttl, @last_ttl) = (minutes * 60, minutes * 60)
  }

  @rng.shuffle(edit words)
  words.push(@pick([fact.kind, fact.kind.lower_ascii(), "TYPE{number_of(fact.kind)}"]))
  for word in fact.value.words() {
    words.push(if word.ends_with(".") { @spell_name(word.trim_prefix(".")) } else { word })
  }

  @add("{owner}{@lay_out(words)}")
  shown_ttl = if ttl is some(seconds) { "{seconds}" } else { "-" }
  @draft.listing.push("{dotted(fact.owner)} {shown_ttl} {fact.kind} {fact.value}")
}

table number_of(kind: Str) -> Int {
  "A"     => 1
  "NS"    => 2
  "CNAME" => 5
  "SOA"   => 6
  "AAAA"  => 28
  "DNAME" => 39
  else    => 43
}

// Puts a space before each word, and often parentheses around the last few.
fn Scribe.lay_out(edit self, words: [Text]) -> Text {
  open_at = @rng.below(2 * words.size)
  var text = ""
  for at, word in words {
    text.add(@pick([" ", "\t", "  "]))
    if at == open_at { text.add("(") }
    if at >= open_at { text.add(@pick(["", "\n", "\r\n\t", " ; a )\n\n"])) }
    text.add(word)
  }

  if open_at < words.size { text.add(@pick([")", " )", "\n)"])) }
  text
}

fn Scribe.spell_minutes(edit self, minutes: Int) -> Text {
  @pick(["{minutes * 60}", "{minutes * 60}s", "{minutes}m", "0H{minutes}M"])
}

fn Scribe.spell_name(edit self, name: Str) -> Text {
  var short: Text = dotted(name)
  if not @one_in(4) and name.ends_with(@origin) {
    short = if name == @origin { "@" } else { name.trim_suffix(@origin).trim_suffix(".") }
  }

  @spell_letters(short)
}

fn Scribe.spell_letters(edit self, name: Str) -> Text {
  var spelled = ""
  for byte in name.bytes {
    spelled.add(match byte {
      'a' => @pick(["a", "a", "A", `\a`, `\097`, `\065`])
      'b' => @pick(["b", "b", "B", `\B`, `\098`])
      '*' => @pick(["*", "*", `\*`, `\042`])
      else => "{Char(byte)}"
    })
  }

  spelled
}
