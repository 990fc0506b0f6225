// Finds the name servers whose addresses a resolver couldn't get.
import ./faults { Fault }
import ./glueless { Handoff }
import ./lookup
import ./names { Name }
import ./question { Question }
import ./records
import ./replies
import ./zone { Zone, held_by, is_under }
import ./zones { Zones }

table Lack   | label: Str     | predicate: Str {
  no_glue    | "no glue"      | "lies inside that zone, and the parent has no address (glue) for it"
  no_name    | "no such name" | "doesn't exist"
  no_address | "no address"   | "has no A or AAAA record"
  alias      | "an alias"     | "is an alias, which resolvers don't follow for a server"
  cut_off    | "out of reach" | "has no glue, and lies in a zone whose own servers can't be reached"
}

// `server` is a name server for `owner`.
data Missing { owner: Name, server: Name, lack: Lack }

// The zone at `apex` uses the NS records at `owner`, which is the apex itself or a handoff.
data Served { apex: Name, owner: Name }

pub fn find(loaded: Zones) -> List<Fault> {
  claim terminates

  claim every missing: Missing {
    if is_missing(loaded, missing) { result.has(fault_for(missing)) }
  }

  claim every fault in result {
    any missing: Missing { is_missing(loaded, missing) and fault == fault_for(missing) }
  }

  missing_addresses(loaded).keys().map(missing => fault_for(missing))
}

fn fault_for(missing: Missing) -> Fault {
  Fault {
    subject: missing.owner,
    label: "{missing.lack.label}: {missing.server}",
    sentence: "{missing.server}, a name server for {missing.owner}, {missing.lack.predicate}.",
    evidence: Question { name: missing.server, kind: records.a },
  }
}

fn missing_addresses(loaded: Zones) -> Set<Missing> {
  claim every missing: Missing { result.has(missing) == is_missing(loaded, missing) }

  served = served_in(loaded)

  // Many zones share a server, so each is looked up once.
  servers = servers_of(loaded, served)
  lacks = lacks_of(loaded, servers)
  unusable = Set.of(lacks.keys())
  prove every server in servers { unusable.has(server) == is_unusable(loaded, server) }
  cut_off = out_of_reach(loaded, handoffs_in(served), servers, unusable)

  // A parent and its child usually list the same servers.
  var found = Set<Missing>()
  for at, each in served {
    invariant every missing: Missing {
      found.has(missing) == any done in served[..at] { is_missing_at(loaded, done, missing) }
    }

    here = missing_at(loaded.loaded(each.apex), each.owner, lacks, cut_off)
    prove every missing: Missing { here.has(missing) == is_missing_at(loaded, each, missing) }
    found.extend(here)
  }

  found
}

fn out_of_reach(
  loaded: Zones,
  handoffs: [Handoff],
  servers: Set<Name>,
  unusable: Set<Name>,
) -> Set<Name> {
  proved require every handoff: Handoff { handoffs.has(handoff) == is_handoff(loaded, handoff) }
  proved require every handoff in handoffs {
    every server: Name {
      if glueless.is_served_by(loaded, handoff, server) {
        unusable.has(server) == is_unusable(loaded, server)
      }
    }
  }

  claim every server: Name {
    result.has(server) == (servers.has(server) and is_out_of_reach(loaded, server))
  }

  prove every trap: Set<Handoff> {
    has_no_way_in(loaded, trap) == glueless.is_trap(loaded, handoffs, unusable, trap)
  }

  stuck = glueless.dead_ends(loaded, handoffs, unusable)
  prove has_no_way_in(loaded, stuck)
  glueless.servers_behind(loaded, servers, stuck)
}

// Says what's wrong with one of the servers that the zone lists at `owner`.
fn missing_for(
  zone: Zone,
  owner: Name,
  server: Name,
  lack: Lack?,
  is_cut_off: Bool,
) -> List<Missing> {
  claim every missing: Missing {
    result.has(missing)
      == (missing.owner == owner
        and missing.server == server
        and (lack == missing.lack or lacks_glue(zone, missing, is_cut_off)))
  }

  var found = List<Missing>()
  if owner != zone.apex and zone.addresses_at(server).is_empty() {
    if server.is_within(owner) {
      found.push(Missing { owner, server, lack: :no_glue })
    } else if is_cut_off {
      found.push(Missing { owner, server, lack: :cut_off })
    }
  }

  if lack is some(own) { found.push(Missing { owner, server, lack: own }) }
  found
}

fn missing_at(
  zone: Zone,
  owner: Name,
  lacks: Map<Name, Lack>,
  cut_off: Set<Name>,
) -> List<Missing> {
  claim every missing: Missing {
    result.has(missing)
      == (missing.owner == owner
        and zone.lists_server(owner, missing.server)
        and (lacks.get(missing.server) == missing.lack
          or lacks_glue(zone, missing, cut_off.has(missing.server))))
  }

  zone.servers_at(owner)
    .flat_map(server => missing_for(zone, owner, server, lacks.get(server), cut_off.has(server)))
}

fn served_in(loaded: Zones) -> List<Served> {
  claim every each: Served { result.has(each) == is_in_use(loaded, each.apex, each.owner) }

  var served = List<Served>()
  for apex, zone in loaded.by_apex {
    invariant every each: Served {
      served.has(each) == (not _rest.has(each.apex) and is_in_use(loaded, each.apex, each.owner))
    }

    served.append(served_names(zone).map(owner => Served { apex, owner }))
  }

  served
}

fn handoffs_in(served: [Served]) -> List<Handoff> {
  claim every handoff: Handoff {
    result.has(handoff)
      == (handoff.parent != handoff.cut
        and served.has(Served { apex: handoff.parent, owner: handoff.cut }))
  }

  served.filter_map(each => if each.owner == each.apex {
    none
  } else {
    Handoff { parent: each.apex, cut: each.owner }
  })
}

fn servers_of(loaded: Zones, served: [Served]) -> Set<Name> {
  claim every each in served {
    every server: Name {
      if loaded.by_apex.get(each.apex) is some(zone) and zone.lists_server(each.owner, server) {
        result.has(server)
      }
    }
  }

  var servers = Set<Name>()
  for each in served {
    servers.extend(loaded.loaded(each.apex).servers_at(each.owner))
  }

  servers
}

fn lacks_of(loaded: Zones, servers: Set<Name>) -> Map<Name, Lack> {
  claim every server in servers { result.get(server) == expected_lack(loaded, server) }

  var lacks = Map<Name, Lack>()
  for server in servers {
    if lack_of(loaded, server) is some(lack) { lacks[server] = lack }
  }

  lacks
}

// Returns the apex, and each name that the zone hands off. An NS record that's hidden beneath
// another handoff is never used.
fn served_names(zone: Zone) -> List<Name> {
  claim every owner: Name { result.has(owner) == uses_servers_at(zone, owner) }

  zone.nodes.filter_map((name, held) => {
    is_served = held.any(record => record.data is :server(_))
      and (name == zone.apex or replies.reply(zone, name, records.ns) == :handoff(name))

    if is_served { name } else { none }
  })
}

// Returns none if the server has an address, or may have one in a zone that wasn't loaded.
fn lack_of(loaded: Zones, server: Name) -> Lack? {
  claim result == expected_lack(loaded, server)

  // Only what a loaded zone says of the server can count against it.
  claim if result is not none {
    loaded.descend(server, records.a).visits.last() is some(visit)
      and loaded.by_apex.has(visit.apex)
      and visit.reply is not :handoff(_)
  }

  for kind in [records.a, records.aaaa] {
    match lookup.step_from(loaded, server, kind) {
      :done(:no_type) => {}
      :done(:no_name) => return :no_name
      :alias(_) | :rewrite(_) | :done(:too_long) => return :alias
      :done(_) => return none
    }
  }

  :no_address
}

// A loaded zone uses the server, and it has this lack.
spec fn is_missing(loaded: Zones, missing: Missing) -> Bool {
  any served: Served {
    is_in_use(loaded, served.apex, served.owner) and is_missing_at(loaded, served, missing)
  }
}

spec fn is_missing_at(loaded: Zones, served: Served, missing: Missing) -> Bool {
  opaque
  loaded.by_apex.get(served.apex) is some(zone)
    and missing.owner == served.owner
    and zone.lists_server(missing.owner, missing.server)
    and (expected_lack(loaded, missing.server) == missing.lack
      or lacks_glue(zone, missing, is_out_of_reach(loaded, missing.server)))
}

spec fn lacks_glue(parent: Zone, missing: Missing, is_cut_off: Bool) -> Bool {
  missing.owner != parent.apex and not parent.has_address(missing.server) and match missing.lack {
    :no_glue => is_under(missing.server, missing.owner)
    :cut_off => not is_under(missing.server, missing.owner) and is_cut_off
    else => false
  }
}

spec fn expected_lack(loaded: Zones, server: Name) -> Lack? {
  opaque
  for_v4 = lookup.step_from(loaded, server, records.a)
  match if for_v4 is :done(:no_type) {
    lookup.step_from(loaded, server, records.aaaa)
  } else {
    for_v4
  } {
    :done(:no_type) => :no_address
    :done(:no_name) => :no_name
    :alias(_) | :rewrite(_) | :done(:too_long) => :alias
    :done(_) => none
  }
}

spec fn is_unusable(loaded: Zones, server: Name) -> Bool {
  expected_lack(loaded, server) is not none
}

spec fn is_out_of_reach(loaded: Zones, server: Name) -> Bool {
  opaque
  any trap: Set<Handoff> {
    has_no_way_in(loaded, trap) and glueless.is_behind(loaded, server, trap)
  }
}

// None of these handoffs has glue, and each of their servers has no address or lies behind one of
// them.
spec fn has_no_way_in(loaded: Zones, trap: Set<Handoff>) -> Bool {
  every handoff in trap {
    is_handoff(loaded, handoff) and not glueless.has_glue(loaded, handoff) and every server: Name {
      if glueless.is_served_by(loaded, handoff, server) {
        is_unusable(loaded, server) or glueless.is_behind(loaded, server, trap)
      }
    }
  }
}

spec fn is_handoff(loaded: Zones, handoff: Handoff) -> Bool {
  handoff.parent != handoff.cut and is_in_use(loaded, handoff.parent, handoff.cut)
}

spec fn is_in_use(loaded: Zones, apex: Name, owner: Name) -> Bool {
  loaded.by_apex.get(apex) is some(zone) and uses_servers_at(zone, owner)
}

spec fn uses_servers_at(zone: Zone, owner: Name) -> Bool {
  opaque
  (any record in held_by(zone.nodes, owner) { record.data is :server(_) })
    and (owner == zone.apex or replies.hands_off(zone, owner))
}
