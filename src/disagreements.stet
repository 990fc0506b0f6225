// Finds where a parent and its child disagree. Both have to be loaded.
import addr { Addr }
import ./faults { Fault }
import ./names { Name }
import ./question { Question }
import ./records
import ./replies
import ./zone { Zone }
import ./zones { Zones }

pub fn find(loaded: Zones) -> List<Fault> {
  var found = List<Fault>()
  for _, zone in loaded.by_apex {
    found.append(check_handoff(loaded, zone))
    found.append(check_glue(loaded, zone))
  }

  found
}

// Compares a zone's NS records with those of any loaded zone that hands off to it.
fn check_handoff(loaded: Zones, child: Zone) -> List<Fault> {
  above = loaded.around(child.apex.parent() else return [])
  nearest = above.last() else return []
  parents = above.filter(apex => {
    replies.reply(loaded.loaded(apex), child.apex, records.ns) is :handoff(cut)
      and cut == child.apex
  })

  if not parents.is_empty() {
    return parents.filter_map(apex => compare_servers(loaded.loaded(apex), child))
  }

  // Then the real parent lies between the two, and wasn't loaded.
  if replies.reply(loaded.loaded(nearest), child.apex, records.ns) is :handoff(_) { return [] }

  [
    Fault {
      subject: child.apex,
      label: "not handed off",
      sentence: "The zone {child.apex} is loaded, but {nearest} doesn't hand off to it.",
      evidence: Question { name: child.apex, kind: records.ns },
    },
  ]
}

fn compare_servers(parent: Zone, child: Zone) -> Fault? {
  in_parent = Set.of(parent.servers_at(child.apex))
  in_child = Set.of(child.servers_at(child.apex))
  if in_parent == in_child { return none }

  var parts = List<Text>()
  for (side, extra) in [
    ("parent", in_parent.difference(in_child)),
    ("child", in_child.difference(in_parent)),
  ] {
    if not extra.is_empty() {
      parts.push("only the {side} lists {extra.map(name => "{name}").join(", ")}")
    }
  }

  Fault {
    subject: child.apex,
    label: "servers differ",
    sentence: "{parent.apex} and {child.apex} disagree on name servers: {parts.join(" and ")}",
    evidence: Question { name: child.apex, kind: records.ns },
  }
}

// Compares each server's glue with the addresses in the zone that the server belongs to.
fn check_glue(loaded: Zones, parent: Zone) -> List<Fault> {
  var servers = Set<Name>(), found = List<Fault>()
  for owner, _ in parent.nodes { servers.extend(parent.servers_at(owner)) }

  for server in servers {
    glue = parent.addresses_at(server)
    if glue.is_empty() { continue }

    child = home_of(loaded, parent, server) else continue
    if child.apex == parent.apex { continue }

    published = published_addresses(child, server)
    if Set.of(glue) == Set.of(published) { continue }

    found.push(Fault {
      subject: child.apex,
      label: "glue differs: {server}",
      sentence: "{parent.apex} has the glue {list(glue)} for {server}, but {child.apex} has {list(published)}.",
      evidence: Question { name: server, kind: records.a },
    })
  }

  found
}

// Follows the handoffs from a zone to the one that speaks for the name, if they're all loaded.
fn home_of(loaded: Zones, start: Zone, name: Name) -> read Zone? {
  var apex = start.apex
  while replies.reply(loaded.loaded(apex), name, records.a) is :handoff(cut) {
    if not loaded.by_apex.has(cut) { return none }
    apex = cut
  }

  loaded.loaded(apex)
}

fn published_addresses(zone: Zone, server: Name) -> List<Addr> {
  :found(source, _) = replies.reply(zone, server, records.a) else return []
  zone.addresses_at(source)
}

fn list(addresses: [Addr]) -> Text {
  if addresses.is_empty() { "no address" } else { addresses.map(each => "{each}").join(" and ") }
}
