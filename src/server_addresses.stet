// Finds the name servers whose addresses a resolver couldn't get.
import ./faults { Fault }
import ./glueless { Handoff }
import ./lookup
import ./names { Name }
import ./question { Question }
import ./records
import ./replies
import ./zone { Zone }
import ./zones { Zones }

table Lack   | label: Str     | predicate: Str {
  no_glue    | "no glue"      | "lies inside that zone, and the parent has no address (glue) for it"
  no_name    | "no such name" | "doesn't exist"
  no_address | "no address"   | "has no A or AAAA record"
  alias      | "an alias"     | "is an alias, which resolvers don't follow for a server"
  cut_off    | "out of reach" | "has no glue, and lies in a zone whose own servers can't be reached"
}

pub fn find(loaded: Zones) -> List<Fault> {
  // A parent and its child usually list the same servers, and many zones share one.
  var found = Set<(Name, Name, Lack)>(), lacks = Map<Name, Lack?>()
  var handoffs = List<Handoff>()
  for _, zone in loaded.by_apex {
    for owner in served_names(zone) {
      if owner != zone.apex { handoffs.push(Handoff { parent: zone.apex, cut: owner }) }
      for server in zone.servers_at(owner) {
        needs_glue = owner != zone.apex and server.is_within(owner)
        if needs_glue and zone.addresses_at(server).is_empty() {
          found.add((owner, server, :no_glue))
        }

        if not lacks.has(server) { lacks[server] = lack_of(loaded, server) }
        if lacks[server] is some(lack) { found.add((owner, server, lack)) }
      }
    }
  }

  for handoff in glueless.dead_ends(loaded, handoffs) {
    for server in loaded.loaded(handoff.parent).servers_at(handoff.cut) {
      // One that's inside the zone is already listed for its glue.
      if not server.is_within(handoff.cut) { found.add((handoff.cut, server, :cut_off)) }
    }
  }

  found.map(((owner, server, lack)) => Fault {
    subject: owner,
    label: "{lack.label}: {server}",
    sentence: "{server}, a name server for {owner}, {lack.predicate}.",
    evidence: Question { name: server, kind: records.a },
  })
}

// Returns the apex, and each name that the zone hands off. An NS record that's hidden beneath
// another handoff is never used.
fn served_names(zone: Zone) -> List<Name> {
  zone.nodes.filter_map((name, held) => {
    is_served = held.any(record => record.data is :server(_))
      and (name == zone.apex or replies.reply(zone, name, records.ns) == :handoff(name))

    if is_served { name } else { none }
  })
}

// Returns none if the server has an address, or may have one in a zone that wasn't loaded.
fn lack_of(loaded: Zones, server: Name) -> Lack? {
  for kind in [records.a, records.aaaa] {
    match lookup.step_from(loaded, server, kind) {
      :done(:no_type) => {}
      :done(:no_name) => return :no_name
      :alias(_) | :rewrite(_) | :done(:too_long) => return :alias
      :done(_) => return none
    }
  }

  :no_address
}
