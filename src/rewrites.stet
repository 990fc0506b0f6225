// Follows a run of DNAME rewrites, for the filters that have to follow many.
//
// A DNAME rewrites all the names beneath it alike. So if the shortest of them never gets out of the
// rewrites, none does, and the others needn't each be followed to the limit.
part proofs/rewrites

import ./chains { Steps, comes_to, ends_at, is_answered }
import ./lookup { Step }
import ./names { Name }
import ./records
import ./replies
import ./zone { Zone, is_under }
import ./zones { Descent, Zones, is_descent }

// A trap is a DNAME that the * beneath it never gets out of. This says, for each DNAME's owner that
// has been tried, whether it's one.
pub type Traps = Map<Name, Bool>

// The first name that isn't rewritten, and the step from it.
pub data Exit { name: Name, step: Step }

// `owners` has each DNAME that was used, in order.
data Run { exit: Exit?, owners: List<Name> }

pub spec fn traps_are_real(loaded: Zones, traps: Traps) -> Bool {
  every owner, is_trap in traps {
    if is_trap { is_hopeless(loaded, owner.wildcard(), 0) }
  }
}

// No name that `first` stands for gets an answer, if it comes after this many rewrites or more.
spec fn is_hopeless(loaded: Zones, first: Name, rewrites: Int) -> Bool {
  every other: Name {
    every steps: Steps {
      if is_stand_in_for(first, other) and rewrites <= steps.count <= 256 {
        not is_answered(loaded, other, records.a, steps.count)
      }
    }
  }
}

// The exit is where a lookup of the name would go on from, or end.
spec fn is_exit(loaded: Zones, name: Name, exit: Exit) -> Bool {
  exit.step == lookup.step_from(loaded, exit.name, records.a) and match exit.step {
    :alias(target) =>
      comes_to(loaded, name, target, records.a, 0) and lookup.alias_targets(loaded).has(target)
    :rewrite(_) | :done(:too_long) => false
    :done(_) => is_answered(loaded, name, records.a, 0) and every last: Name {
      ends_at(loaded, name, records.a, 0, last) == (last == exit.name)
    }
  }
}

// Returns none if the name grows too long, or is rewritten more often than a lookup allows.
pub fn exit_of(loaded: Zones, name: Name, edit traps: Traps) -> Exit? {
  proved require traps_are_real(loaded, traps)

  claim traps_are_real(loaded, traps)
  claim match result {
    some(exit) => is_exit(loaded, name, exit)
    none => not is_answered(loaded, name, records.a, 0)
  }

  run = follow(loaded, name, traps)
  if run.exit is none {
    // With the last tried first, each of the others soon comes to one that's known.
    for owner in reverse run.owners {
      invariant traps_are_real(loaded, traps)

      if traps.has(owner) { continue }

      is_trap = follow(loaded, owner.wildcard(), traps).exit is none
      traps[owner] = is_trap
    }
  }

  run.exit
}

fn follow(loaded: Zones, start: Name, traps: Traps) -> Run {
  proved require traps_are_real(loaded, traps)

  claim match result.exit {
    some(exit) => is_exit(loaded, start, exit)
    none => is_hopeless(loaded, start, 0) and not is_answered(loaded, start, records.a, 0)
  }

  var current = start, owners = List<Name>()
  while owners.size <= lookup.max_rewrites_in_a_row {
    decreases 257 - owners.size
    invariant owners.size <= 257 and passes_fate_to(loaded, start, current, owners.size)
    invariant if is_hopeless(loaded, current, owners.size) { is_hopeless(loaded, start, 0) }
    invariant if owners.is_empty() { current == start } else { start.labels.size > 0 }
    invariant owners.size > 256
      or owners.is_empty()
      or comes_to(loaded, start, current, records.a, owners.size)

    proof chains.comes_further(loaded, start, current, records.a, owners.size)
    descent = loaded.descend(current, records.a)
    step = lookup.step_after(descent, records.a)
    prove step == lookup.step_from(loaded, current, records.a)
    :redirect(owner, _) = descent.visits.last()?.reply
      else return Run { exit: Exit { name: current, step }, owners }

    if traps.get(owner) == true and stands_for(owner.wildcard(), current) {
      proof shares_fate(loaded, owner.wildcard(), current, owners.size)
      prove is_hopeless(loaded, start, 0)
      break
    }

    proof take_rewrite(loaded, start, current, owners.size)
    owners.push(owner)
    :rewrite(next) = step else break

    prove if owners.size > 256 { is_hopeless(loaded, next, owners.size) }

    // It would go the same way again and again.
    if stands_for(start, next) {
      proof goes_round(loaded, start, next, owners.size, Steps { count: 0 })
      break
    }

    current = next
  }

  proof is_hopeless_itself(loaded, start, Steps { count: 0 })
  Run { exit: none, owners }
}

// Each DNAME that rewrites `first` then rewrites `other` too, which grows too long no later.
fn stands_for(first: Name, other: Name) -> Bool {
  claim result == is_stand_in_for(first, other)

  0 < first.depth() <= other.depth()
    and other.labels[..first.depth() - 1] == first.labels[..first.depth() - 1]
    and first.label_bytes() <= other.label_bytes()
}

spec fn is_stand_in_for(first: Name, other: Name) -> Bool {
  0 < first.labels.size <= other.labels.size
    and other.labels[..first.labels.size - 1] == first.labels[..first.labels.size - 1]
    and names.bytes_sent(first.labels) <= names.bytes_sent(other.labels)
}
