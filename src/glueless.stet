// Finds the zones that can't be entered for want of an address, such as two whose servers are named
// in each other, with no glue. Each server's address is published, but no resolver can fetch it.
import ./names { Name }
import ./records
import ./zones { Zones }

pub data Handoff { parent: Name, cut: Name }

type Tries = List<(Handoff, Name)>

// Returns those of `handoffs` that have no server whose address can be fetched. The `unusable`
// servers have none to fetch. A zone that wasn't loaded is given the benefit of the doubt.
pub fn stuck_handoffs(loaded: Zones, handoffs: [Handoff], unusable: Set<Name>) -> Set<Handoff> {
  // There's no way into those that it returns, and it leaves out none that has no way in.
  claim is_deadlock(loaded, handoffs, unusable, result)
  claim holds_every_deadlock(loaded, handoffs, unusable, result)

  var stuck = without_glue(loaded, handoffs), to_try = tries_for(loaded, stuck, unusable)

  // A server waits for one stuck handoff on the way to it, and is tried again if that's freed.
  var waiting = Map<Handoff, Tries>()
  while to_try.pop() is some((handoff, server)) {
    decreases (stuck.size, to_try.size)
    invariant every each in stuck { handoffs.has(each) and not has_glue(loaded, each) }
    invariant holds_every_deadlock(loaded, handoffs, unusable, stuck)
    invariant every attempt in to_try { is_worth_trying(loaded, unusable, attempt.0, attempt.1) }
    invariant every obstacle, held_up in waiting {
      stuck.has(obstacle) and every attempt in held_up {
        is_worth_trying(loaded, unusable, attempt.0, attempt.1)
          and passes(loaded, attempt.1, obstacle)
      }
    }

    // No server of a stuck handoff is forgotten, so when none is left to try, each is waiting.
    invariant every each in stuck {
      every name: Name {
        if is_worth_trying(loaded, unusable, each, name) {
          to_try.has((each, name)) or is_waiting(waiting, each, name)
        }
      }
    }

    if not stuck.has(handoff) { continue }

    if obstacle_to(loaded, server, stuck) is some(obstacle) {
      spec before = waiting
      waiting.get_or_insert(obstacle, []).push((handoff, server))
      prove every each: Handoff {
        every name: Name {
          if is_waiting(before, each, name) { is_waiting(waiting, each, name) }
        }
      }
    } else {
      _ = stuck.swap_remove(handoff)
      spec before = waiting
      to_try.append(waiting.swap_remove(handoff) else [])
      prove every each: Handoff {
        every name: Name {
          if is_waiting(before, each, name) {
            to_try.has((each, name)) or is_waiting(waiting, each, name)
          }
        }
      }
    }
  }

  stuck
}

fn without_glue(loaded: Zones, handoffs: [Handoff]) -> Set<Handoff> {
  claim every handoff: Handoff {
    result.has(handoff) == (handoffs.has(handoff) and not has_glue(loaded, handoff))
  }

  var found = Set<Handoff>()
  for handoff in handoffs {
    parent = loaded.zone_at(handoff.parent)
    if parent.servers_at(handoff.cut).all(server => parent.addresses_at(server).is_empty()) {
      found.add(handoff)
    }
  }

  found
}

fn tries_for(loaded: Zones, handoffs: Set<Handoff>, unusable: Set<Name>) -> Tries {
  claim every attempt in result { is_worth_trying(loaded, unusable, attempt.0, attempt.1) }
  claim every handoff in handoffs {
    every server: Name {
      if is_worth_trying(loaded, unusable, handoff, server) { result.has((handoff, server)) }
    }
  }

  var tries = Tries()
  for handoff in handoffs {
    servers = loaded.zone_at(handoff.parent).servers_at(handoff.cut)
    tries.append(
      servers.filter(server => not unusable.has(server)).map(server => (handoff, server))
    )
  }

  tries
}

// Returns those of `servers` that can only be looked up through one of the `stuck` handoffs.
pub fn servers_behind(loaded: Zones, servers: Set<Name>, stuck: Set<Handoff>) -> Set<Name> {
  claim every server: Name {
    result.has(server) == (servers.has(server) and is_behind(loaded, server, stuck))
  }

  var behind = Set<Name>()
  if stuck.is_empty() { return behind }

  for server in servers {
    if obstacle_to(loaded, server, stuck) is not none { behind.add(server) }
  }

  behind
}

// Returns the first of the `stuck` handoffs on the way to the server.
fn obstacle_to(loaded: Zones, server: Name, stuck: Set<Handoff>) -> Handoff? {
  claim match result {
    some(obstacle) => stuck.has(obstacle) and passes(loaded, server, obstacle)
    none => not is_behind(loaded, server, stuck)
  }

  for visit in loaded.descend(server, records.a).visits {
    :handoff(cut) = visit.reply else continue
    handoff = Handoff { parent: visit.apex, cut }
    if stuck.has(handoff) { return handoff }
  }

  none
}

// A deadlock is a set of handoffs that have no glue, each of whose servers is unusable or lies
// behind one of them.
pub spec fn is_deadlock(
  loaded: Zones,
  handoffs: [Handoff],
  unusable: Set<Name>,
  deadlock: Set<Handoff>,
) -> Bool {
  every handoff in deadlock {
    handoffs.has(handoff) and not has_glue(loaded, handoff) and every server: Name {
      if is_worth_trying(loaded, unusable, handoff, server) { is_behind(loaded, server, deadlock) }
    }
  }
}

pub spec fn holds_every_deadlock(
  loaded: Zones,
  handoffs: [Handoff],
  unusable: Set<Name>,
  stuck: Set<Handoff>,
) -> Bool {
  every deadlock: Set<Handoff> {
    if is_deadlock(loaded, handoffs, unusable, deadlock) {
      every handoff in deadlock { stuck.has(handoff) }
    }
  }
}

pub spec fn has_glue(loaded: Zones, handoff: Handoff) -> Bool {
  loaded.by_apex.get(handoff.parent) is some(parent) and any server: Name {
    parent.lists_server(handoff.cut, server) and parent.has_address(server)
  }
}

pub spec fn is_served_by(loaded: Zones, handoff: Handoff, server: Name) -> Bool {
  loaded.by_apex.get(handoff.parent) is some(parent) and parent.lists_server(handoff.cut, server)
}

spec fn is_worth_trying(
  loaded: Zones,
  unusable: Set<Name>,
  handoff: Handoff,
  server: Name,
) -> Bool {
  is_served_by(loaded, handoff, server) and not unusable.has(server)
}

pub spec fn is_behind(loaded: Zones, server: Name, handoffs: Set<Handoff>) -> Bool {
  any handoff in handoffs { passes(loaded, server, handoff) }
}

// A lookup of the server follows this handoff.
spec fn passes(loaded: Zones, server: Name, handoff: Handoff) -> Bool {
  opaque
  any visit in loaded.descend(server, records.a).visits {
    visit.apex == handoff.parent and visit.reply == :handoff(handoff.cut)
  }
}

spec fn is_waiting(waiting: Map<Handoff, Tries>, handoff: Handoff, server: Name) -> Bool {
  any _, held_up in waiting { held_up.has((handoff, server)) }
}
