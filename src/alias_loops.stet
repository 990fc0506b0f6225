// Finds the aliases that a lookup can't follow to an answer.
import ./chains { comes_to, is_answered }
import ./faults { Fault }
import ./lookup
import ./names { Name }
import ./question { Question }
import ./records { Record }
import ./zone { Zone }
import ./zones { Zones }

pub fn find(loaded: Zones) -> List<Fault> {
  claim terminates

  // An alias is listed exactly when a lookup of it gets no answer, which `look_up` claims in the
  // same words.
  claim every name: Name {
    (any fault in result { fault.subject == name })
      == (is_alias(loaded, name) and not is_answered(loaded, name, records.a, 0))
  }

  var found = List<Fault>(), known = Map<Name, Bool>()
  for start in starting_names(loaded) {
    if not is_endless(loaded, start, edit known) { continue }

    found.push(Fault {
      subject: start,
      // This has to be true of a chain that's given up on too, which may have an end.
      label: "no answer",
      sentence: "A lookup can't follow the aliases from {start} to an answer.",
      evidence: Question { name: start, kind: records.a },
    })
  }

  found
}

// Returns each CNAME's owner, and for each DNAME a * that stands for the names beneath its owner.
fn starting_names(loaded: Zones) -> Set<Name> {
  claim every name: Name { result.has(name) == is_alias(loaded, name) }

  var starts = Set<Name>()
  for _, zone in loaded.by_apex { add_starting_names(edit starts, zone) }
  starts
}

fn add_starting_names(edit starts: Set<Name>, zone: Zone) {
  claim every name: Name {
    starts.has(name) == ((old starts).has(name) or is_alias_in(zone, name))
  }

  for owner, held in zone.nodes {
    invariant every name: Name {
      starts.has(name)
        == ((old starts).has(name) or any done, done_held in zone.nodes {
          not _rest.has(done) and makes_alias(done, done_held, name)
        })
    }

    if held.any(record => record.data is :alias(_)) { starts.add(owner) }
    if held.any(record => record.data is :redirect(_)) and owner.wildcard().fits() {
      starts.add(owner.wildcard())
    }
  }
}

spec fn is_alias(loaded: Zones, name: Name) -> Bool {
  any _, zone in loaded.by_apex { is_alias_in(zone, name) }
}

spec fn is_alias_in(zone: Zone, name: Name) -> Bool {
  any owner, held in zone.nodes { makes_alias(owner, held, name) }
}

spec fn makes_alias(owner: Name, held: [Record], name: Name) -> Bool {
  (name == owner and any record in held { record.data is :alias(_) })
    or (name.labels == owner.labels + ["*"]
      and names.bytes_sent(name.labels) <= 255
      and any record in held { record.data is :redirect(_) })
}

spec fn are_true(loaded: Zones, known: Map<Name, Bool>) -> Bool {
  every name, verdict in known { verdict != is_answered(loaded, name, records.a, 0) }
}

// Calling `look_up` for each alias would take quadratic time on a long chain, so this remembers the
// verdict for every name on the way.
fn is_endless(loaded: Zones, start: Name, edit known: Map<Name, Bool>) -> Bool {
  proved require are_true(loaded, known)

  claim result != is_answered(loaded, start, records.a, 0) and are_true(loaded, known)

  var path = List<Name>(), current = start, verdict = true
  loop {
    // Each name after the first is a CNAME's target, and isn't known until it has been passed.
    decreases unknown_count(lookup.alias_targets(loaded), known) + Int(path.is_empty())

    invariant path.is_empty() or lookup.alias_targets(loaded).has(current)
    invariant verdict
      and is_answered(loaded, start, records.a, 0) == is_answered(loaded, current, records.a, 0)
    invariant every name in path { comes_to(loaded, name, current, records.a, 0) }
    invariant every name, earlier in known {
      if path.has(name) { earlier } else { earlier != is_answered(loaded, name, records.a, 0) }
    }

    proof chains.return_has_no_answer(loaded, current, records.a)
    if known.get(current) is some(earlier) {
      verdict = earlier
      break
    }

    // If the path comes back to this name, it's a loop.
    known[current] = true
    path.push(current)
    match skip_rewrites(loaded, current) {
      :alias(target) => {
        prove every name in path { comes_to(loaded, name, target, records.a, 0) } by {
          chains.comes_through(loaded, name, current, target, records.a)
        }

        current = target
      }
      :rewrite(_) | :done(:too_long) => break
      :done(_) => {
        verdict = false
        break
      }
    }
  }

  spec passed = path
  for at, name in take path {
    invariant every other, earlier in known {
      passed[at..].has(other) or earlier != is_answered(loaded, other, records.a, 0)
    }

    known[name] = verdict
  }

  verdict
}

// Follows DNAME records from a name. It returns a rewrite only where a lookup would give up.
fn skip_rewrites(loaded: Zones, name: Name) -> lookup.Step {
  claim match result {
    :alias(target) =>
      comes_to(loaded, name, target, records.a, 0) and lookup.alias_targets(loaded).has(target)
    :rewrite(_) | :done(:too_long) => not is_answered(loaded, name, records.a, 0)
    :done(_) => is_answered(loaded, name, records.a, 0)
  }

  var current = name, rewrites = 0
  loop {
    decreases 256 - rewrites
    invariant 0 <= rewrites <= 256

    proof chains.comes_further(loaded, name, current, records.a, rewrites)
    step = lookup.step_from(loaded, current, records.a)
    :rewrite(next) = step else return step
    if rewrites == lookup.max_rewrites_in_a_row { return step }
    (current, rewrites) = (next, rewrites + 1)
  }
}

spec fn unknown_count(targets: [Name], known: Map<Name, Bool>) -> Int {
  targets.count(target => not known.has(target))
}
