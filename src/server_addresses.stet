// Finds the name servers whose addresses a resolver couldn't get.
import ./faults { Fault }
import ./glueless { Handoff }
import ./lookup
import ./names { Name }
import ./question { Question }
import ./records
import ./replies
import ./zone { Zone }
import ./zones { Zones }

table Lack   | label: Str     | predicate: Str {
  no_glue    | "no glue"      | "lies inside that zone, and the parent has no address (glue) for it"
  no_name    | "no such name" | "doesn't exist"
  no_address | "no address"   | "has no A or AAAA record"
  alias      | "an alias"     | "is an alias, which resolvers don't follow for a server"
  cut_off    | "out of reach" | "has no glue, and lies in a zone whose own servers can't be reached"
}

// `server` is a name server for `owner`.
data Missing { owner: Name, server: Name, lack: Lack }

// The zone at `apex` uses the NS records at `owner`, which is the apex itself or a handoff.
data Served { apex: Name, owner: Name }

pub fn find(loaded: Zones) -> List<Fault> {
  missing_addresses(loaded).keys().map(missing => fault_for(missing))
}

fn fault_for(missing: Missing) -> Fault {
  Fault {
    subject: missing.owner,
    label: "{missing.lack.label}: {missing.server}",
    sentence: "{missing.server}, a name server for {missing.owner}, {missing.lack.predicate}.",
    evidence: Question { name: missing.server, kind: records.a },
  }
}

fn missing_addresses(loaded: Zones) -> Set<Missing> {
  served = served_in(loaded)

  // Many zones share a server, so each is looked up once.
  servers = servers_of(loaded, served)
  lacks = lacks_of(loaded, servers)
  stuck = glueless.dead_ends(loaded, handoffs_in(served), Set.of(lacks.keys()))
  cut_off = glueless.servers_behind(loaded, servers, stuck)

  // A parent and its child usually list the same servers.
  var found = Set<Missing>()
  for each in served {
    add_missing(edit found, loaded.loaded(each.apex), each.owner, lacks, cut_off)
  }

  found
}

fn add_missing(
  edit found: Set<Missing>,
  zone: Zone,
  owner: Name,
  lacks: Map<Name, Lack>,
  cut_off: Set<Name>,
) {
  for server in zone.servers_at(owner) {
    if owner != zone.apex and zone.addresses_at(server).is_empty() {
      if server.is_within(owner) {
        found.add(Missing { owner: copy owner, server, lack: :no_glue })
      } else if cut_off.has(server) {
        found.add(Missing { owner: copy owner, server, lack: :cut_off })
      }
    }

    if lacks.get(server) is some(lack) { found.add(Missing { owner: copy owner, server, lack }) }
  }
}

fn served_in(loaded: Zones) -> List<Served> {
  var served = List<Served>()
  for apex, zone in loaded.by_apex {
    served.append(served_names(zone).map(owner => Served { apex, owner }))
  }

  served
}

fn handoffs_in(served: [Served]) -> List<Handoff> {
  served.filter_map(each => if each.owner == each.apex {
    none
  } else {
    Handoff { parent: each.apex, cut: each.owner }
  })
}

fn servers_of(loaded: Zones, served: [Served]) -> Set<Name> {
  var servers = Set<Name>()
  for each in served {
    servers.extend(loaded.loaded(each.apex).servers_at(each.owner))
  }

  servers
}

fn lacks_of(loaded: Zones, servers: Set<Name>) -> Map<Name, Lack> {
  var lacks = Map<Name, Lack>()
  for server in servers {
    if lack_of(loaded, server) is some(lack) { lacks[server] = lack }
  }

  lacks
}

// Returns the apex, and each name that the zone hands off. An NS record that's hidden beneath
// another handoff is never used.
fn served_names(zone: Zone) -> List<Name> {
  zone.nodes.filter_map((name, held) => {
    is_served = held.any(record => record.data is :server(_))
      and (name == zone.apex or replies.reply(zone, name, records.ns) == :handoff(name))

    if is_served { name } else { none }
  })
}

// Returns none if the server has an address, or may have one in a zone that wasn't loaded.
fn lack_of(loaded: Zones, server: Name) -> Lack? {
  for kind in [records.a, records.aaaa] {
    match lookup.step_from(loaded, server, kind) {
      :done(:no_type) => {}
      :done(:no_name) => return :no_name
      :alias(_) | :rewrite(_) | :done(:too_long) => return :alias
      :done(_) => return none
    }
  }

  :no_address
}
