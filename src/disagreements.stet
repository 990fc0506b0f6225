// Finds where a parent and its child disagree. Both have to be loaded.
import addr { Addr }
import ./faults { Fault }
import ./names { Name }
import ./question { Question }
import ./records
import ./replies
import ./zone { Zone, is_under }
import ./zones { Zones }

// Each case has the apex of the parent, and then of the child.
type Disagreement =
  | servers(Name, Name)
  | no_handoff(Name, Name)
  | glue(Name, Name, Name)  // and the server

// `parent` hands `cut` off to `server`, with glue that isn't what the zone at `home` has.
data Misled { parent: Name, cut: Name, server: Name, home: Name }

pub fn find(loaded: Zones) -> List<Fault> {
  claim terminates

  claim every each: Disagreement {
    if is_real(loaded, each) { result.has(fault_for(loaded, each)) }
  }

  claim every fault in result {
    any each: Disagreement { is_real(loaded, each) and fault == fault_for(loaded, each) }
  }

  // Only a zone that was loaded is blamed.
  claim every fault in result { loaded.by_apex.has(fault.subject) }

  disagreements_in(loaded).map(each => fault_for(loaded, each))
}

// Stale glue is listed once, under the server's own zone. This repeats it under each zone that's
// handed off to that server, since those are the ones that a resolver may not get into.
pub fn misled_zones(loaded: Zones) -> List<Fault> {
  claim every fault: Fault {
    if misleads(loaded, fault) { result.has(fault) }
  }

  misled_in(loaded).map(misled => warning_for(loaded, misled))
}

fn misled_in(loaded: Zones) -> List<Misled> {
  claim every misled: Misled {
    if is_misled(loaded, misled) { result.has(misled) }
  }

  var found = List<Misled>()
  for _, parent in loaded.by_apex {
    invariant every misled: Misled {
      if is_misled(loaded, misled) and not _rest.has(misled.parent) { found.has(misled) }
    }

    found.append(misled_by(loaded, parent))
  }

  found
}

fn misled_by(loaded: Zones, parent: Zone) -> List<Misled> {
  claim every misled: Misled {
    if is_misled_by(loaded, parent, misled) { result.has(misled) }
  }

  var found = List<Misled>()
  for cut, held in parent.nodes {
    invariant every misled: Misled {
      if is_misled_by(loaded, parent, misled) and not _rest.has(misled.cut) { found.has(misled) }
    }

    if held.any(record => record.data is :server(_)) {
      found.append(misled_at(loaded, parent, cut))
    }
  }

  found
}

fn misled_at(loaded: Zones, parent: Zone, cut: Name) -> List<Misled> {
  claim every misled: Misled {
    if is_misled_by(loaded, parent, misled) and misled.cut == cut { result.has(misled) }
  }

  parent.servers_at(cut).filter_map(server => {
    home = try stale_glue_for(loaded, parent, server)
    is_used = replies.reply(parent, cut, records.ns) is :handoff(first) and first == cut
    if is_used { Misled { parent: parent.apex, cut, server, home } } else { none }
  })
}

fn warning_for(loaded: Zones, misled: Misled) -> Fault {
  Fault {
    ..fault_for(loaded, :glue(misled.parent, misled.home, misled.server)),
    subject: misled.cut,
  }
}

fn disagreements_in(loaded: Zones) -> List<Disagreement> {
  claim every each: Disagreement { result.has(each) == is_real(loaded, each) }

  var found = List<Disagreement>()
  for apex, _ in loaded.by_apex {
    invariant every each: Disagreement {
      found.has(each) == (is_real(loaded, each) and not _rest.has(checked_at(each)))
    }

    found.append(check_handoff(loaded, apex))
    found.append(check_glue(loaded, apex))
  }

  found
}

// Compares a zone's NS records with those of any loaded zone that hands off to it.
fn check_handoff(loaded: Zones, child: Name) -> List<Disagreement> {
  proved require loaded.by_apex.has(child)

  claim every each: Disagreement {
    result.has(each)
      == (each is not :glue(_, _, _) and checked_at(each) == child and is_real(loaded, each))
  }

  above = loaded.around(child.parent() else return [])
  nearest = above.last() else return []
  prove every apex: Name {
    above.has(apex) == (loaded.by_apex.has(apex) and apex != child and is_under(child, apex))
  }

  var found = List<Disagreement>(), is_handed_off = false
  for at, apex in above {
    invariant is_handed_off
      == any top in above[..at] { replies.hands_off(loaded.by_apex[top], child) }
    invariant every each: Disagreement {
      found.has(each)
        == (each is :servers(top, cut)
          and cut == child
          and above[..at].has(top)
          and is_real(loaded, each))
    }

    parent = loaded.zone_at(apex)
    :handoff(cut) = replies.reply(parent, child, records.ns) else continue
    if cut != child { continue }

    is_handed_off = true
    if not has_same_servers(parent, loaded.zone_at(child)) { found.push(:servers(apex, cut)) }
  }

  // If the nearest zone hands off to another, the real parent lies between the two.
  if not is_handed_off
      and replies.reply(loaded.zone_at(nearest), child, records.ns) is not :handoff(_) {
    found.push(:no_handoff(nearest, child))
  }

  found
}

fn has_same_servers(parent: Zone, child: Zone) -> Bool {
  claim result == agree_on_servers(parent, child)

  Set.of(parent.servers_at(child.apex)) == Set.of(child.servers_at(child.apex))
}

// Compares each server's glue with the addresses in the zone that the server belongs to.
fn check_glue(loaded: Zones, apex: Name) -> List<Disagreement> {
  claim every each: Disagreement {
    result.has(each)
      == (each is :glue(_, _, _) and checked_at(each) == apex and is_real(loaded, each))
  }

  parent = loaded.zone_at(apex)
  var found = List<Disagreement>()
  servers = servers_in(parent)
  for server in servers {
    invariant every each: Disagreement {
      found.has(each)
        == (each is :glue(top, cut, name)
          and top == apex
          and not _rest.has(name)
          and is_listed(parent, name)
          and has_stale_glue(loaded, parent, cut, name))
    }

    if stale_glue_for(loaded, parent, server) is some(child) {
      found.push(:glue(copy apex, child, server))
    }
  }

  found
}

fn servers_in(zone: Zone) -> Set<Name> {
  claim every server: Name { result.has(server) == is_listed(zone, server) }

  var servers = Set<Name>()
  for owner, held in zone.nodes {
    if held.any(record => record.data is :server(_)) { servers.extend(zone.servers_at(owner)) }
  }

  servers
}

// Returns the apex of the server's own zone, if that has other addresses for it than the glue.
fn stale_glue_for(loaded: Zones, parent: Zone, server: Name) -> Name? {
  claim every child: Name {
    (result == child) == has_stale_glue(loaded, parent, child, server)
  }

  glue = parent.addresses_at(server)
  if glue.is_empty() { return none }

  home = try home_of(loaded, parent.apex, server)
  if home == parent.apex
      or Set.of(glue) == Set.of(published_addresses(loaded.zone_at(home), server)) {
    return none
  }

  home
}

// Follows the handoffs from a zone to the one that speaks for the name, if they're all loaded.
fn home_of(loaded: Zones, start: Name, name: Name) -> Name? {
  claim result == end_of_handoffs(loaded, start, name)

  var apex = start
  while replies.reply(loaded.zone_at(apex), name, records.a) is :handoff(cut) {
    decreases max(name.labels.size - apex.labels.size, 0)
    invariant end_of_handoffs(loaded, apex, name) == end_of_handoffs(loaded, start, name)

    if not loaded.by_apex.has(cut) { return none }
    apex = cut
  }

  apex
}

fn published_addresses(zone: Zone, server: Name) -> List<Addr> {
  claim every address: Addr { result.has(address) == publishes(zone, server, address) }

  :found(source, _) = replies.reply(zone, server, records.a) else return []
  zone.addresses_at(source)
}

fn fault_for(loaded: Zones, disagreement: Disagreement) -> Fault {
  match disagreement {
    :servers(parent, child) => Fault {
      subject: child,
      kind: records.ns,
      label: "servers differ",
      sentence: "{parent} and {child} disagree on name servers: {extra_servers(loaded.zone_at(parent), loaded.zone_at(child))}",
      evidence: Question { name: child, kind: records.ns },
    }
    :no_handoff(parent, child) => Fault {
      subject: child,
      kind: records.ns,
      label: "not handed off",
      sentence: "The zone {child} is loaded, but {parent} doesn't hand off to it.",
      evidence: Question { name: child, kind: records.ns },
    }
    :glue(parent, child, server) => {
      glue = loaded.zone_at(parent).addresses_at(server)
      published = published_addresses(loaded.zone_at(child), server)
      Fault {
        subject: child,
        kind: records.a,
        label: "glue differs: {server}",
        sentence: "{parent} has the glue {list(glue)} for {server}, but {child} has {list(published)}.",
        evidence: Question { name: server, kind: records.a },
      }
    }
  }
}

fn extra_servers(parent: Zone, child: Zone) -> Text {
  in_parent = Set.of(parent.servers_at(child.apex))
  in_child = Set.of(child.servers_at(child.apex))
  var parts = List<Text>()
  for (side, extra) in [
    ("parent", in_parent.difference(in_child)),
    ("child", in_child.difference(in_parent)),
  ] {
    if not extra.is_empty() {
      parts.push("only the {side} lists {extra.map(name => "{name}").join(", ")}")
    }
  }

  parts.join(" and ")
}

fn list(addresses: [Addr]) -> Text {
  if addresses.is_empty() { "no address" } else { addresses.map(each => "{each}").join(" and ") }
}

spec fn is_real(loaded: Zones, disagreement: Disagreement) -> Bool {
  match disagreement {
    :servers(top, cut) => loaded.by_apex.get(top) is some(parent)
      and loaded.by_apex.get(cut) is some(child)
      and replies.hands_off(parent, cut)
      and not agree_on_servers(parent, child)
    :no_handoff(top, cut) => loaded.by_apex.has(cut) and is_left_out(loaded, top, cut)
    :glue(top, cut, server) => loaded.by_apex.get(top) is some(parent)
      and is_listed(parent, server)
      and has_stale_glue(loaded, parent, cut, server)
  }
}

// A parent hands the fault's subject off to a server with stale glue, and the fault says so.
pub spec fn misleads(loaded: Zones, fault: Fault) -> Bool {
  any misled: Misled {
    is_misled(loaded, misled) and fault == warning_for(loaded, misled)
  }
}

spec fn is_misled(loaded: Zones, misled: Misled) -> Bool {
  loaded.by_apex.get(misled.parent) is some(parent) and is_misled_by(loaded, parent, misled)
}

spec fn is_misled_by(loaded: Zones, parent: Zone, misled: Misled) -> Bool {
  misled.parent == parent.apex
    and parent.lists_server(misled.cut, misled.server)
    and replies.hands_off(parent, misled.cut)
    and has_stale_glue(loaded, parent, misled.home, misled.server)
}

spec fn agree_on_servers(parent: Zone, child: Zone) -> Bool {
  every server: Name {
    parent.lists_server(child.apex, server) == child.lists_server(child.apex, server)
  }
}

// No loaded zone hands off to `cut`, and the nearest one above it, at `top`, doesn't hand off to
// any zone between them either.
spec fn is_left_out(loaded: Zones, top: Name, cut: Name) -> Bool {
  loaded.by_apex.get(top) is some(nearest)
    and top != cut
    and cut.is_within(top)
    and replies.reply(nearest, cut, records.ns) is not :handoff(_)
    and every apex, zone in loaded.by_apex {
      if apex != cut and is_under(cut, apex) {
        apex.labels.size <= top.labels.size and not replies.hands_off(zone, cut)
      }
    }
}

spec fn is_listed(zone: Zone, server: Name) -> Bool {
  any owner, _ in zone.nodes { zone.lists_server(owner, server) }
}

spec fn has_stale_glue(loaded: Zones, parent: Zone, cut: Name, server: Name) -> Bool {
  opaque
  parent.has_address(server)
    and cut != parent.apex
    and end_of_handoffs(loaded, parent.apex, server) == cut
    and loaded.by_apex.get(cut) is some(child)
    and any address: Addr {
      parent.lists_address(server, address) != publishes(child, server, address)
    }
}

// The address is the server's own, or that of a wildcard that stands in for it.
spec fn publishes(zone: Zone, server: Name, address: Addr) -> Bool {
  server.is_within(zone.apex)
    and replies.reply(zone, server, records.a) is :found(source, _)
    and zone.lists_address(source, address)
}

spec fn end_of_handoffs(loaded: Zones, apex: Name, name: Name) -> Name? {
  decreases max(name.labels.size - apex.labels.size, 0)

  zone = try loaded.by_apex.get(apex)
  if not is_under(name, apex) { return none }
  :handoff(cut) = replies.reply(zone, name, records.a) else return apex
  if apex.labels.size < cut.labels.size <= name.labels.size {
    end_of_handoffs(loaded, cut, name)
  } else {
    none
  }
}

// Glue is checked with the parent, and the rest with the child.
spec fn checked_at(disagreement: Disagreement) -> Name {
  match disagreement {
    :servers(_, child) | :no_handoff(_, child) => child
    :glue(parent, _, _) => parent
  }
}
