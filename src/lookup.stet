// Looks a name up, starting again from the top after each alias.
part proofs/lookup

import ./chains { ends_at, is_answered }
import ./names { Name }
import ./records { Kind, Record }
import ./replies
import ./zone { Zone, exists_in }
import ./zones { Descent, Zones, is_descent, is_outside, leads_out }

// CNAME records can only lead to as many names as there are records, so they need no limit. But a
// hundred DNAME records can rewrite a name 2^99 times without repeating it.
pub const max_rewrites_in_a_row = 256

pub type Outcome =
  | records(List<Record>)
  | no_type
  | no_name
  | unknown(Name?)    // the zone that was handed off to, or none if no loaded zone could be asked
  | alias_loop(Name)  // the name that came round again
  | too_long          // a DNAME made a name of more than 255 bytes
  | too_many_rewrites

// There's a descent for the name, and one for each alias's target. `ending` is how the last one
// ended, which supposes that any gaps lead on to the zones beneath them.
pub data Trace { kind: Kind, descents: List<Descent>, ending: Outcome }

// This is the verdict that the user reads.
pub fn Trace.outcome(self) -> Outcome {
  for descent in @descents {
    if descent.gap is some(gap) { return :unknown(gap) }
  }

  @ending
}

// Returns the name that the aliases led to, which is the one that `ending` is about.
pub fn Trace.last_name(self) -> Name { @descents[@descents.size - 1].name }

pub type Step = done(Outcome) | alias(Name) | rewrite(Name)

// Says what comes of a descent.
pub fn step_after(descent: Descent, kind: Kind) -> Step {
  claim if result is :alias(next) {
    descent.visits.last() is some(visit)
      and visit.reply is :found(_, :alias(target))
      and next == target
  }

  claim if result is :rewrite(next) {
    descent.visits.last() is some(visit)
      and visit.reply is :redirect(owner, target)
      and next.labels == target.labels + descent.name.labels[owner.labels.size..]
  }

  // A name is too long exactly when a DNAME would take it past 255 bytes.
  claim (result is :done(:too_long)) == overflows(descent)

  last = descent.visits.last() else return :done(:unknown(none))
  match last.reply {
    :handoff(cut) => :done(:unknown(cut))
    :no_name(_) => :done(:no_name)
    :found(_, :no_type) => :done(:no_type)
    :found(_, :records(found)) => :done(:records(found))
    :found(_, :alias(target)) => :alias(target)
    :redirect(owner, target) => {
      renamed = descent.name.moved(owner, target) else return :done(:too_long)

      // A server makes up a CNAME record for the name, which is the answer if that was asked for.
      if kind == records.cname {
        :done(:records([Record { data: :alias(renamed) }]))
      } else {
        :rewrite(renamed)
      }
    }
  }
}

pub fn step_from(loaded: Zones, name: Name, kind: Kind) -> Step {
  claim if result is :alias(target) { alias_targets(loaded).has(target) }

  descent = loaded.descend(name, kind)
  step = step_after(descent, kind)
  proof if step is :alias(target) { target_is_listed(loaded, descent, kind, target) }
  step
}

pub fn look_up(loaded: Zones, name: Name, kind: Kind) -> Trace {
  // The only sum is of a name's bytes, which can't overflow in any name that memory could hold.
  claim terminates
  claim never panics except [prelude.Slice.sum]

  claim result.kind == kind and result.descents.size > 0 and result.descents[0].name == name
  claim follows_aliases(result.descents, kind)

  // Each name is asked first of the highest loaded zone that holds it, and then down the handoffs.
  claim every descent in result.descents { is_descent(loaded, descent, kind) }

  // There's no answer but unknown once a zone hands off to one that isn't loaded.
  claim result.outcome() is :unknown(some(_)) or every descent in result.descents {
    every visit in descent.visits { not leads_out(loaded, visit) }
  }

  // And it's unknown only then, when it names the first such zone, or if no loaded zone holds the
  // last name.
  claim match result.outcome() {
    :unknown(some(gap)) => any at, descent in result.descents {
      descent.gap == gap and every earlier in 0..at { result.descents[earlier].gap is none }
    }
    else => result.outcome() == result.ending
      and (result.ending is :unknown(_)) == is_outside(loaded, result.last_name(), kind)
  }

  // Records come from the last name itself if it exists, and never from beneath a handoff. The
  // CNAME that's made up for a DNAME is in no zone.
  claim if result.ending is :records(found) {
    result.descents.last() is some(descent)
      and descent.visits.last() is some(visit)
      and loaded.by_apex.get(visit.apex) is some(asked)
      and match visit.reply {
        :found(source, _) => found == asked.records_of(source, kind)
          and speaks_for(asked, source, descent.name)
          and every cut: Name { not replies.is_handed_off(asked, cut, descent.name, kind) }
        :redirect(owner, target) => kind == records.cname
          and found is [made_up]
          and made_up.data is :alias(renamed)
          and renamed.labels == target.labels + descent.name.labels[owner.labels.size..]
        else => false
      }
  }

  // The last name is said to be missing only if the loaded zone that was reached has neither it nor
  // a wildcard for it, and to lack the type only if that zone has one of them, with no CNAME.
  claim if result.ending is :no_name {
    result.descents.last() is some(descent)
      and descent.visits.last() is some(visit)
      and loaded.by_apex.get(visit.apex) is some(asked)
      and not exists_in(asked.nodes, descent.name)
      and visit.reply is :no_name(top)
      and replies.encloses(asked, top, descent.name)
      and not exists_in(asked.nodes, top.wildcard())
  }

  claim if result.ending is :no_type {
    result.descents.last() is some(descent)
      and descent.visits.last() is some(visit)
      and loaded.by_apex.get(visit.apex) is some(asked)
      and visit.reply is :found(source, _)
      and speaks_for(asked, source, descent.name)
      and every record in asked.records_at(source) {
        record.kind() != kind and record.data is not :alias(_)
      }
  }

  // A loop is reported only if the last alias leads to a name that was already looked up.
  claim if result.ending is :alias_loop(again) {
    result.descents.last() is some(last)
      and leads_to(last, kind, again)
      and any descent in result.descents { descent.name == again }
  }

  // It says that a name is too long exactly when the last DNAME makes one.
  claim result.descents.last() is some(last) and (result.ending is :too_long) == overflows(last)

  // It gives up only after more than 256 rewrites in a row, and never goes on after that many.
  claim if result.ending is :too_many_rewrites { rewrites_at_end(result.descents, kind) > 256 }
  claim every count in 0..result.descents.size {
    rewrites_at_end(result.descents[..count], kind) <= 256
  }

  // So it gets to an answer whenever the aliases lead to one within those limits.
  claim (result.ending is :alias_loop(_) | :too_long | :too_many_rewrites)
    == not is_answered(loaded, name, kind, 0)

  // That answer is about the name that they come to.
  claim every last: Name {
    ends_at(loaded, name, kind, 0, last)
      == (is_answered(loaded, name, kind, 0) and last == result.last_name())
  }

  claim if is_answered(loaded, name, kind, 0) {
    step_from(loaded, result.last_name(), kind) == :done(result.ending)
  }

  proof chains.end_is_an_answer(loaded, name, kind)
  var descents = List<Descent>(), seen = Set<Name>(), current = name, rewrites = 0
  loop {
    // A CNAME uses up one of the names that CNAME records lead to, and a DNAME one of its rewrites.
    decreases (unseen_count(alias_targets(loaded), seen, current), 256 - rewrites)

    invariant if descents.last() is some(last) {
      descents[0].name == name and leads_to(last, kind, current)
    } else {
      current == name
    }

    invariant every descent in descents { is_descent(loaded, descent, kind) }

    invariant every earlier in seen {
      any descent in descents { descent.name == earlier }
    }

    invariant rewrites == rewrites_at_end(descents, kind) and rewrites <= 256
    invariant every count in 0..descents.size { rewrites_at_end(descents[..count], kind) <= 256 }

    invariant is_answered(loaded, name, kind, 0) == is_answered(loaded, current, kind, rewrites)
    invariant chains.end_alike(loaded, name, current, kind, rewrites)
    invariant chains.leads_only_to(loaded, seen, current, kind)

    proof chains.take_step(loaded, current, kind, rewrites)
    proof chains.take_step_to_any(loaded, current, kind, rewrites)
    descent = loaded.descend(current, kind)
    step = step_after(descent, kind)
    proof if step is :alias(target) { target_is_listed(loaded, descent, kind, target) }
    spec seen_before = seen
    spec name_before = current
    descents.push(descent)
    seen.add(current)

    match step {
      :done(ending) => return Trace { kind, descents, ending }
      :alias(target) => (current, rewrites) = (target, 0)
      :rewrite(target) => (current, rewrites) = (target, rewrites + 1)
    }

    proof fewer_are_unseen(alias_targets(loaded), seen_before, seen, name_before, current)

    if seen.has(current) {
      proof chains.circle_has_no_answer(loaded, seen, current, kind, rewrites)
      return Trace { kind, descents, ending: :alias_loop(current) }
    }

    if rewrites > max_rewrites_in_a_row {
      return Trace { kind, descents, ending: :too_many_rewrites }
    }
  }
}

// `source` is the name itself, or if that doesn't exist, the wildcard at its closest encloser.
spec fn speaks_for(asked: Zone, source: Name, name: Name) -> Bool {
  exists_in(asked.nodes, source)
    and if exists_in(asked.nodes, name) {
      source == name
    } else {
      source.labels.size > 0
        and source.labels[source.labels.size - 1] == "*"
        and source.parent() is some(top)
        and replies.encloses(asked, top, name)
    }
}

spec fn leads_to(descent: Descent, kind: Kind, next: Name) -> Bool {
  step_after(descent, kind) is :alias(target) | :rewrite(target) and target == next
}

spec fn follows_aliases(descents: [Descent], kind: Kind) -> Bool {
  every at in 1..descents.size { leads_to(descents[at - 1], kind, descents[at].name) }
}

spec fn overflows(descent: Descent) -> Bool {
  descent.visits.last() is some(visit)
    and visit.reply is :redirect(owner, target)
    and owner.labels.size <= descent.name.labels.size
    and names.bytes_sent(target.labels + descent.name.labels[owner.labels.size..]) > 255
}

// Counts the DNAME rewrites since the last CNAME, or since the start.
spec fn rewrites_at_end(descents: [Descent], kind: Kind) -> Int {
  claim result >= 0

  last = descents.last() else return 0
  if step_after(last, kind) is not :rewrite(_) { return 0 }
  rewrites_at_end(descents[..descents.size - 1], kind) + 1
}
