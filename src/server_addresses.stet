// Finds the name servers whose addresses a resolver couldn't get.
import ./faults { Fault, Lack }
import ./glueless { Handoff }
import ./lookup
import ./names { Name }
import ./question { Question }
import ./records
import ./replies
import ./zone { Zone, held_by, is_under }
import ./zones { Zones }

// Why a resolver can't get a server's address.
table Defect | label: Str            | predicate: Str {
  no_glue    | "no glue"             | "lies inside that zone, and the parent has no address (glue) for it"
  no_name    | Lack.no_name.label    | Lack.no_name.predicate
  no_address | Lack.no_address.label | Lack.no_address.predicate
  alias      | "an alias"            | "is an alias, which resolvers don't follow for a server"
  cut_off    | "out of reach"        | "has no glue, and lies in a zone whose own servers can't be reached"
}

// `server` is a name server for `owner`.
data Missing { owner: Name, server: Name, defect: Defect }

pub fn find(loaded: Zones) -> List<Fault> {
  claim terminates

  claim every missing: Missing {
    if is_missing(loaded, missing) { result.has(fault_for(missing)) }
  }

  claim every fault in result {
    any missing: Missing { is_missing(loaded, missing) and fault == fault_for(missing) }
  }

  missing_addresses(loaded).map(missing => fault_for(missing))
}

fn fault_for(missing: Missing) -> Fault {
  Fault {
    subject: missing.owner,
    kind: records.a,
    label: "{missing.defect.label}: {missing.server}",
    sentence: "{missing.server}, a name server for {missing.owner}, {missing.defect.predicate}.",
    evidence: Question { name: missing.server, kind: records.a },
  }
}

fn missing_addresses(loaded: Zones) -> Set<Missing> {
  claim every missing: Missing { result.has(missing) == is_missing(loaded, missing) }

  // Many zones share a server, so each is looked up once.
  handoffs = handoffs_in(loaded)
  servers = servers_of(loaded, handoffs)
  defects = defects_of(loaded, servers)
  unusable = Set.of(defects.keys())
  prove every server in servers { unusable.has(server) == is_unusable(loaded, server) }
  cut_off = out_of_reach(loaded, handoffs, servers, unusable)

  // A parent and its child usually list the same servers.
  var found = Set<Missing>()
  for at, handoff in handoffs {
    invariant every missing: Missing {
      found.has(missing)
        == any done in handoffs[..at] { is_missing_at(loaded, done.parent, done.cut, missing) }
    }

    here = missing_at(loaded.zone_at(handoff.parent), handoff.cut, defects, cut_off)
    prove every missing: Missing {
      here.has(missing) == is_missing_at(loaded, handoff.parent, handoff.cut, missing)
    }

    found.extend(here)
  }

  spec at_handoffs = found
  for apex, zone in loaded.by_apex {
    invariant every missing: Missing {
      found.has(missing)
        == (at_handoffs.has(missing)
          or (not _rest.has(missing.owner)
            and is_missing_at(loaded, missing.owner, missing.owner, missing)))
    }

    here = missing_at(zone, apex, defects, cut_off)
    prove every missing: Missing {
      here.has(missing) == is_missing_at(loaded, apex, apex, missing)
    }

    found.extend(here)
  }

  found
}

fn out_of_reach(
  loaded: Zones,
  handoffs: [Handoff],
  servers: Set<Name>,
  unusable: Set<Name>,
) -> Set<Name> {
  proved require every handoff: Handoff { handoffs.has(handoff) == is_handoff(loaded, handoff) }
  proved require every handoff in handoffs {
    every server: Name {
      if glueless.is_served_by(loaded, handoff, server) {
        unusable.has(server) == is_unusable(loaded, server)
      }
    }
  }

  claim every server: Name {
    result.has(server) == (servers.has(server) and is_out_of_reach(loaded, server))
  }

  prove every deadlock: Set<Handoff> {
    has_no_way_in(loaded, deadlock) == glueless.is_deadlock(loaded, handoffs, unusable, deadlock)
  }

  stuck = glueless.stuck_handoffs(loaded, handoffs, unusable)
  glueless.servers_behind(loaded, servers, stuck)
}

// Says what's wrong with one of the servers that the zone lists at `owner`.
fn missing_for(
  zone: Zone,
  owner: Name,
  server: Name,
  defect: Defect?,
  is_cut_off: Bool,
) -> List<Missing> {
  claim every missing: Missing {
    result.has(missing)
      == (missing.owner == owner
        and missing.server == server
        and (defect == missing.defect or lacks_glue(zone, missing, is_cut_off)))
  }

  var found = List<Missing>()
  is_inside = server.is_within(owner)
  if owner != zone.apex and (is_inside or is_cut_off) and zone.addresses_at(server).is_empty() {
    found.push(Missing { owner, server, defect: if is_inside { :no_glue } else { :cut_off } })
  }

  if defect is some(own) { found.push(Missing { owner, server, defect: own }) }
  found
}

fn missing_at(
  zone: Zone,
  owner: Name,
  defects: Map<Name, Defect>,
  cut_off: Set<Name>,
) -> List<Missing> {
  claim every missing: Missing {
    result.has(missing)
      == (missing.owner == owner
        and zone.lists_server(owner, missing.server)
        and (defects.get(missing.server) == missing.defect
          or lacks_glue(zone, missing, cut_off.has(missing.server))))
  }

  zone.servers_at(owner)
    .flat_map(server => missing_for(zone, owner, server, defects.get(server), cut_off.has(server)))
}

fn handoffs_in(loaded: Zones) -> List<Handoff> {
  claim every handoff: Handoff { result.has(handoff) == is_handoff(loaded, handoff) }

  var handoffs = List<Handoff>()
  for _, zone in loaded.by_apex {
    invariant every handoff: Handoff {
      handoffs.has(handoff) == (not _rest.has(handoff.parent) and is_handoff(loaded, handoff))
    }

    handoffs.append(handoffs_from(zone))
  }

  handoffs
}

// An NS record that's hidden beneath another handoff is never used.
fn handoffs_from(zone: Zone) -> List<Handoff> {
  claim every handoff: Handoff {
    result.has(handoff) == (handoff.parent == zone.apex and is_cut(zone, handoff.cut))
  }

  zone.nodes.filter_map((name, held) => {
    is_used = held.any(record => record.data is :server(_))
      and replies.reply(zone, name, records.ns) == :handoff(name)
    if is_used { Handoff { parent: zone.apex, cut: name } } else { none }
  })
}

fn servers_of(loaded: Zones, handoffs: [Handoff]) -> Set<Name> {
  claim every handoff in handoffs {
    every server: Name {
      if glueless.is_served_by(loaded, handoff, server) { result.has(server) }
    }
  }

  claim every apex, zone in loaded.by_apex {
    every server: Name {
      if zone.lists_server(apex, server) { result.has(server) }
    }
  }

  var servers = Set<Name>()
  for handoff in handoffs {
    servers.extend(loaded.zone_at(handoff.parent).servers_at(handoff.cut))
  }

  for apex, zone in loaded.by_apex { servers.extend(zone.servers_at(apex)) }
  servers
}

fn defects_of(loaded: Zones, servers: Set<Name>) -> Map<Name, Defect> {
  claim every server in servers { result.get(server) == expected_defect(loaded, server) }

  var defects = Map<Name, Defect>()
  for server in servers {
    if defect_of(loaded, server) is some(defect) { defects[server] = defect }
  }

  defects
}

// Returns none if the server has an address, or may have one in a zone that wasn't loaded.
fn defect_of(loaded: Zones, server: Name) -> Defect? {
  claim result == expected_defect(loaded, server)

  // Only what a loaded zone says of the server can count against it.
  claim if result is not none {
    loaded.descend(server, records.a).visits.last() is some(visit)
      and loaded.by_apex.has(visit.apex)
      and visit.reply is not :handoff(_)
  }

  for kind in [records.a, records.aaaa] {
    match lookup.step_from(loaded, server, kind) {
      :done(:no_type) => {}
      :done(:no_name) => return :no_name
      :alias(_) | :rewrite(_) | :done(:too_long) => return :alias
      :done(_) => return none
    }
  }

  :no_address
}

// A loaded zone uses the server, and it has this defect.
spec fn is_missing(loaded: Zones, missing: Missing) -> Bool {
  is_missing_at(loaded, missing.owner, missing.owner, missing) or any handoff: Handoff {
    is_handoff(loaded, handoff) and is_missing_at(loaded, handoff.parent, handoff.cut, missing)
  }
}

// It's one of the servers that the zone at `apex` lists at `owner`.
spec fn is_missing_at(loaded: Zones, apex: Name, owner: Name, missing: Missing) -> Bool {
  opaque
  loaded.by_apex.get(apex) is some(zone)
    and missing.owner == owner
    and zone.lists_server(owner, missing.server)
    and (expected_defect(loaded, missing.server) == missing.defect
      or lacks_glue(zone, missing, is_out_of_reach(loaded, missing.server)))
}

spec fn lacks_glue(parent: Zone, missing: Missing, is_cut_off: Bool) -> Bool {
  missing.owner != parent.apex and not parent.has_address(missing.server) and match missing.defect {
    :no_glue => is_under(missing.server, missing.owner)
    :cut_off => not is_under(missing.server, missing.owner) and is_cut_off
    else => false
  }
}

spec fn expected_defect(loaded: Zones, server: Name) -> Defect? {
  opaque
  for_v4 = lookup.step_from(loaded, server, records.a)
  match if for_v4 is :done(:no_type) {
    lookup.step_from(loaded, server, records.aaaa)
  } else {
    for_v4
  } {
    :done(:no_type) => :no_address
    :done(:no_name) => :no_name
    :alias(_) | :rewrite(_) | :done(:too_long) => :alias
    :done(_) => none
  }
}

spec fn is_unusable(loaded: Zones, server: Name) -> Bool {
  expected_defect(loaded, server) is not none
}

spec fn is_out_of_reach(loaded: Zones, server: Name) -> Bool {
  opaque
  any deadlock: Set<Handoff> {
    has_no_way_in(loaded, deadlock) and glueless.is_behind(loaded, server, deadlock)
  }
}

// None of these handoffs has glue, and each of their servers has no address or lies behind one of
// them.
spec fn has_no_way_in(loaded: Zones, deadlock: Set<Handoff>) -> Bool {
  every handoff in deadlock {
    is_handoff(loaded, handoff) and not glueless.has_glue(loaded, handoff) and every server: Name {
      if glueless.is_served_by(loaded, handoff, server) {
        is_unusable(loaded, server) or glueless.is_behind(loaded, server, deadlock)
      }
    }
  }
}

spec fn is_handoff(loaded: Zones, handoff: Handoff) -> Bool {
  loaded.by_apex.get(handoff.parent) is some(parent) and is_cut(parent, handoff.cut)
}

spec fn is_cut(zone: Zone, name: Name) -> Bool {
  opaque
  (any record in held_by(zone.nodes, name) { record.data is :server(_) })
    and replies.hands_off(zone, name)
}
