// Finds the zones that can't be entered for want of an address, such as two whose servers are named
// in each other, with no glue. Each server's address is published, but no resolver can fetch it.
import ./names { Name }
import ./records
import ./zones { Zones }

pub data Handoff { parent: Name, cut: Name }

// Returns those of `handoffs` that have no server whose address can be fetched. The `unusable`
// servers have none to fetch. A zone that wasn't loaded is given the benefit of the doubt.
pub fn dead_ends(loaded: Zones, handoffs: [Handoff], unusable: Set<Name>) -> Set<Handoff> {
  var stuck = Set<Handoff>(), to_try = List<(Handoff, Name)>()
  for handoff in handoffs {
    parent = loaded.loaded(handoff.parent)
    servers = parent.servers_at(handoff.cut)
    if servers.any(server => not parent.addresses_at(server).is_empty()) { continue }

    stuck.add(handoff)
    for server in servers {
      if not unusable.has(server) { to_try.push((handoff, server)) }
    }
  }

  // A server waits for one stuck handoff on the way to it, and is tried again if that's freed.
  var waiting = Map<Handoff, List<(Handoff, Name)>>()
  while to_try.pop() is some((handoff, server)) {
    if not stuck.has(handoff) { continue }

    if way_to(loaded, server).first_where(step => stuck.has(step)) is some(obstacle) {
      waiting.get_or_insert(obstacle, []).push((handoff, server))
    } else {
      _ = stuck.swap_remove(handoff)
      to_try.append(waiting.swap_remove(handoff) else [])
    }
  }

  stuck
}

// Returns those of `servers` that can only be looked up through one of the `stuck` handoffs.
pub fn servers_behind(loaded: Zones, servers: Set<Name>, stuck: Set<Handoff>) -> Set<Name> {
  var behind = Set<Name>()
  if stuck.is_empty() { return behind }

  for server in servers {
    if way_to(loaded, server).any(step => stuck.has(step)) { behind.add(server) }
  }

  behind
}

fn way_to(loaded: Zones, server: Name) -> List<Handoff> {
  loaded.descend(server, records.a).visits.filter_map(visit => {
    :handoff(cut) = visit.reply else return none
    Handoff { parent: visit.apex, cut }
  })
}
