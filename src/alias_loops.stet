// Finds the aliases that a lookup can't follow to an answer.
import ./faults { Fault }
import ./lookup
import ./names { Name }
import ./question { Question }
import ./records
import ./zones { Zones }

pub fn find(loaded: Zones) -> List<Fault> {
  var found = List<Fault>(), known = Map<Name, Bool>()
  for start in starting_names(loaded) {
    if not is_endless(loaded, start, edit known) { continue }

    found.push(Fault {
      subject: start,
      // This has to be true of a chain that's given up on too, which may have an end.
      label: "no answer",
      sentence: "A lookup can't follow the aliases from {start} to an answer.",
      evidence: Question { name: start, kind: records.a },
    })
  }

  found
}

// Returns each CNAME's owner, and for each DNAME a * that stands for the names beneath its owner.
fn starting_names(loaded: Zones) -> Set<Name> {
  var starts = Set<Name>()
  for _, zone in loaded.by_apex {
    for owner, held in zone.nodes {
      for record in held {
        if record.data is :alias(_) { starts.add(owner) }
        if record.data is :redirect(_) and owner.wildcard().fits() { starts.add(owner.wildcard()) }
      }
    }
  }

  starts
}

// Calling `look_up` for each alias would take quadratic time on a long chain, so this remembers the
// verdict for every name on the way.
fn is_endless(loaded: Zones, start: Name, edit known: Map<Name, Bool>) -> Bool {
  var path = List<Name>(), current = start, verdict = true
  loop {
    if known.get(current) is some(earlier) {
      verdict = earlier
      break
    }

    // If the path comes back to this name, it's a loop.
    known[current] = true
    path.push(current)
    match skip_rewrites(loaded, current) {
      :alias(target) => current = target
      :rewrite(_) | :done(:too_long) => break
      :done(_) => {
        verdict = false
        break
      }
    }
  }

  for name in take path { known[name] = verdict }
  verdict
}

// Follows DNAME records from a name. It returns a rewrite only where a lookup would give up.
fn skip_rewrites(loaded: Zones, name: Name) -> lookup.Step {
  var step: lookup.Step = :rewrite(name)
  for _ in 0..=lookup.max_rewrites_in_a_row {
    :rewrite(current) = step else break
    step = lookup.step_from(loaded, current, records.a)
  }

  step
}
