// Finds the name that a name's aliases come to, for the filters that have to follow many.
import ./chains { comes_to, ends_at, is_answered }
import ./faults { Lack }
import ./lookup
import ./names { Name }
import ./records
import ./rewrites { Traps }
import ./zones { Zones }

// The last name of a lookup for an A record, and what a loaded zone says that it lacks.
pub data Last { name: Name, lack: Lack? }

// All the names on the way share this. It's none if the lookup loops, makes a name too long or
// gives up.
pub type End = Frozen<Last>?

// What the searches so far have found out.
pub data Known { ends: Map<Name, End> = Map(), traps: Traps = Map() }

pub spec fn is_end(loaded: Zones, name: Name, end: End) -> Bool {
  (end is not none) == is_answered(loaded, name, records.a, 0)
    and (every last: Name {
      ends_at(loaded, name, records.a, 0, last) == (end is some(found) and found.name == last)
    })
    and if end is some(found) { found.lack == expected_lack(loaded, found.name) }
}

pub spec fn expected_lack(loaded: Zones, last: Name) -> Lack? {
  match (lookup.step_from(loaded, last, records.a), lookup.step_from(loaded, last, records.aaaa)) {
    (:done(:no_name), _) => :no_name
    (:done(:no_type), :done(:no_type)) => :no_address
    else => none
  }
}

pub spec fn agrees_with_lookups(loaded: Zones, known: Known) -> Bool {
  rewrites.traps_are_real(loaded, known.traps)
    and every name, end in known.ends { is_end(loaded, name, end) }
}

// Calling `look_up` for each alias would take quadratic time on a long chain, so this remembers the
// end for every name on the way.
pub fn end_of(loaded: Zones, start: Name, edit known: Known) -> End {
  proved require agrees_with_lookups(loaded, known)

  claim is_end(loaded, start, result) and agrees_with_lookups(loaded, known)

  var path = List<Name>(), current = start, end: End = none
  loop {
    // Each name after the first is a CNAME's target, and isn't known until it has been passed.
    decreases unknown_count(lookup.alias_targets(loaded), known.ends) + Int(path.is_empty())

    invariant rewrites.traps_are_real(loaded, known.traps)
    invariant path.is_empty() or lookup.alias_targets(loaded).has(current)
    invariant end is none and if path.is_empty() { current == start } else { path.has(start) }
    invariant every name in path { comes_to(loaded, name, current, records.a, 0) }
    invariant every name, earlier in known.ends {
      if path.has(name) { earlier is none } else { is_end(loaded, name, earlier) }
    }

    proof chains.return_has_no_answer(loaded, current, records.a)
    if known.ends.get(current) is some(earlier) {
      end = earlier
      break
    }

    // If the path comes back to this name, it's a loop.
    known.ends[current] = none
    path.push(current)
    exit = rewrites.exit_of(loaded, current, edit known.traps) else break
    match exit.step {
      :alias(target) => {
        prove every name in path { comes_to(loaded, name, target, records.a, 0) } by {
          chains.comes_through(loaded, name, current, target, records.a)
        }

        current = target
      }
      :rewrite(_) => panic("an exit isn't rewritten")
      :done(outcome) => {
        lack = lack_of(loaded, exit.name, outcome)
        end = Frozen.of(Last { name: exit.name, lack })
        break
      }
    }
  }

  proof chains.end_is_an_answer(loaded, current, records.a)
  prove is_end(loaded, start, end) and every name in path { is_end(loaded, name, end) }
  spec passed = path
  for at, name in take path {
    invariant every other, earlier in known.ends {
      passed[at..].has(other) or is_end(loaded, other, earlier)
    }

    known.ends[name] = end
  }

  end
}

fn lack_of(loaded: Zones, last: Name, for_v4: lookup.Outcome) -> Lack? {
  match for_v4 {
    :no_name => :no_name
    :no_type if lookup.step_from(loaded, last, records.aaaa) is :done(:no_type) => :no_address
    else => none
  }
}

spec fn unknown_count(targets: [Name], known: Map<Name, End>) -> Int {
  targets.count(target => not known.has(target))
}
