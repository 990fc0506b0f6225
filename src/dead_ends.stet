// Finds the CNAME, MX and SRV records that point at nothing.
import ./alias_ends { Known }
import ./chains { ends_at }
import ./faults { Fault, Lack }
import ./lookup
import ./names { Name }
import ./question { Question }
import ./records { Kind, Record }
import ./replies
import ./zone { Zone, held_by }
import ./zones { Zones }

// `owner` has a record that points at `target`, whose aliases come to `last`.
data DeadEnd { owner: Name, kind: Kind, target: Name, last: Name, lack: Lack }

pub fn find(loaded: Zones) -> List<Fault> {
  claim terminates

  // Each dead end has a row, each row is a dead end's, and no two rows read the same.
  claim every dead: DeadEnd {
    if is_dead_end(loaded, dead) {
      any fault in result {
        fault.subject == dead.owner and fault.label == fault_for(dead).label
      }
    }
  }

  claim every fault in result {
    any dead: DeadEnd { is_dead_end(loaded, dead) and fault == fault_for(dead) }
  }

  claim every at, fault in result {
    every other in result[..at] { other.subject != fault.subject or other.label != fault.label }
  }

  all = all_in(loaded)
  var found = List<Fault>(), rows = Set<(Name, Text)>()
  for at, dead in all {
    invariant every row: (Name, Text) {
      rows.has(row) == any fault in found { fault.subject == row.0 and fault.label == row.1 }
    }

    invariant every done in all[..at] { rows.has((done.owner, fault_for(done).label)) }

    fault = fault_for(dead)
    if rows.add((fault.subject, fault.label)) { found.push(fault) }
  }

  found
}

fn fault_for(dead: DeadEnd) -> Fault {
  kind = dead.kind.mnemonic()
  onward = if dead.last == dead.target { "" } else { ", whose aliases come to {dead.last}" }
  Fault {
    subject: dead.owner,
    kind: dead.kind,
    label: "{kind} {dead.lack.label}: {dead.last}",
    sentence: "The {kind} record of {dead.owner} points at {dead.target}{onward}, which {dead.lack.predicate}.",
    evidence: Question { name: dead.target, kind: records.a },
  }
}

fn all_in(loaded: Zones) -> List<DeadEnd> {
  claim every dead: DeadEnd { result.has(dead) == is_dead_end(loaded, dead) }

  var found = List<DeadEnd>(), known = Known {}
  for _, zone in loaded.by_apex {
    invariant every dead: DeadEnd {
      found.has(dead)
        == any apex, done in loaded.by_apex { not _rest.has(apex) and is_in(loaded, done, dead) }
    }

    found.append(all_in_zone(loaded, zone, edit known))
  }

  found
}

fn all_in_zone(loaded: Zones, zone: Zone, edit known: Known) -> List<DeadEnd> {
  proved require identical(loaded.by_apex.get(zone.apex), zone)
  proved require alias_ends.agrees_with_lookups(loaded, known)

  claim alias_ends.agrees_with_lookups(loaded, known)
  claim every dead: DeadEnd { result.has(dead) == is_in(loaded, zone, dead) }

  var found = List<DeadEnd>()
  for owner, held in zone.nodes {
    invariant alias_ends.agrees_with_lookups(loaded, known)
    invariant every dead: DeadEnd {
      found.has(dead) == (not _rest.has(dead.owner) and is_in(loaded, zone, dead))
    }

    here = all_at(loaded, owner, held, edit known)

    // This reads all of the name's records, so it's asked once for them all.
    if not here.is_empty() and is_served(loaded, zone, owner) { found.append(here) }
  }

  found
}

fn all_at(loaded: Zones, owner: Name, held: [Record], edit known: Known) -> List<DeadEnd> {
  proved require alias_ends.agrees_with_lookups(loaded, known)

  claim alias_ends.agrees_with_lookups(loaded, known)
  claim every dead: DeadEnd {
    result.has(dead)
      == (dead.owner == owner and is_among(held, dead) and leads_nowhere(loaded, dead))
  }

  var found = List<DeadEnd>()
  for at, record in held {
    invariant every dead: DeadEnd {
      found.has(dead)
        == (dead.owner == owner and is_among(held[..at], dead) and leads_nowhere(loaded, dead))
    }

    target = record.target() else continue
    last = alias_ends.end_of(loaded, target, edit known) else continue
    lack = last.lack else continue

    // For the other two types, the root means "no service".
    kind = record.kind()
    is_dead = if kind == records.cname { lack is :no_name } else { target != names.root() }
    if is_dead {
      found.push(DeadEnd { owner, kind, target, last: last.name, lack })
    }
  }

  found
}

// A zone gives out no record if it's never asked, and none that its handoffs or DNAME records hide.
fn is_served(loaded: Zones, zone: Zone, owner: Name) -> Bool {
  proved require identical(loaded.by_apex.get(zone.apex), zone)

  claim result == (is_asked_about(loaded, zone, owner) and not is_hidden(zone, owner))

  loaded.descend(owner, records.a).visits
    .any(visit => visit.apex == zone.apex and visit.reply is not :handoff(_) | :redirect(_, _))
}

spec fn is_dead_end(loaded: Zones, dead: DeadEnd) -> Bool {
  any _, zone in loaded.by_apex { is_in(loaded, zone, dead) }
}

spec fn is_in(loaded: Zones, zone: Zone, dead: DeadEnd) -> Bool {
  opaque
  is_among(held_by(zone.nodes, dead.owner), dead)
    and is_asked_about(loaded, zone, dead.owner)
    and not is_hidden(zone, dead.owner)
    and leads_nowhere(loaded, dead)
}

spec fn is_among(held: [Record], dead: DeadEnd) -> Bool {
  any record in held {
    record.kind() == dead.kind and record.target() == dead.target
  }
}

// A lookup of the name, from the top, gets to this zone.
spec fn is_asked_about(loaded: Zones, zone: Zone, name: Name) -> Bool {
  any visit in loaded.descend(name, records.a).visits { visit.apex == zone.apex }
}

spec fn is_hidden(zone: Zone, owner: Name) -> Bool {
  any top: Name {
    replies.is_handed_off(zone, top, owner, records.a) or replies.is_redirected(zone, top, owner)
  }
}

spec fn leads_nowhere(loaded: Zones, dead: DeadEnd) -> Bool {
  ends_at(loaded, dead.target, records.a, 0, dead.last)
    and alias_ends.expected_lack(loaded, dead.last) == dead.lack
    and if dead.kind == records.cname { dead.lack is :no_name } else { dead.target.labels.size > 0 }
}

// The filter and a lookup of the target, which the row's page shows, come to the same name and the
// same verdict. So a record that works is never listed.
//
// This stands alone: no code or proof calls it, but `stet prove` checks it, and it's what ties the
// claims of `find` to the lookup that a user sees.
pub proof fn lookup_agrees(loaded: Zones, target: Name, last: Name) {
  claim if ends_at(loaded, target, records.a, 0, last) {
    lookup.look_up(loaded, target, records.a).last_name() == last
      and lookup.step_from(loaded, last, records.a)
        == :done(lookup.look_up(loaded, target, records.a).ending)
  }

  claim if lookup.look_up(loaded, target, records.a).ending is :no_name | :no_type
      and lookup.look_up(loaded, target, records.a).last_name() == last {
    ends_at(loaded, target, records.a, 0, last)
  }
}
