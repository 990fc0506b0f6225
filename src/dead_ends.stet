// Finds the CNAME, MX and SRV records that point at nothing.
import ./alias_ends { End, Lack }
import ./faults { Fault }
import ./names { Name }
import ./question { Question }
import ./records { Kind, Record }
import ./replies
import ./targets
import ./zone { Zone }
import ./zones { Zones }

// `owner` has a record that points at `target`, whose aliases come to `last`.
data DeadEnd { owner: Name, kind: Kind, target: Name, last: Name, lack: Lack }

pub fn find(loaded: Zones) -> List<Fault> {
  var found = List<Fault>(), rows = Set<(Name, Text)>()
  for dead in take all_in(loaded) {
    fault = fault_for(dead)
    if rows.add((fault.subject, fault.label)) { found.push(fault) }
  }

  found
}

fn fault_for(dead: DeadEnd) -> Fault {
  kind = dead.kind.mnemonic()
  onward = if dead.last == dead.target { "" } else { ", whose aliases come to {dead.last}" }
  Fault {
    subject: dead.owner,
    label: "{kind} {dead.lack.label}: {dead.last}",
    sentence: "The {kind} record of {dead.owner} points at {dead.target}{onward}, which {dead.lack.predicate}.",
    evidence: Question { name: dead.target, kind: records.a },
    record_kind: dead.kind,
  }
}

fn all_in(loaded: Zones) -> List<DeadEnd> {
  var found = List<DeadEnd>(), known = Map<Name, End>()
  for _, zone in loaded.by_apex { found.append(all_in_zone(loaded, zone, edit known)) }
  found
}

fn all_in_zone(loaded: Zones, zone: Zone, edit known: Map<Name, End>) -> List<DeadEnd> {
  var found = List<DeadEnd>()
  for owner, held in zone.nodes {
    here = all_at(loaded, owner, held, edit known)

    // This reads all of the name's records, so it's asked once for them all.
    if not here.is_empty() and is_served(zone, owner) { found.append(here) }
  }

  found
}

fn all_at(loaded: Zones, owner: Name, held: [Record], edit known: Map<Name, End>) -> List<DeadEnd> {
  var found = List<DeadEnd>()
  for record in held {
    target = targets.target_of(record) else continue
    last = alias_ends.end_of(loaded, target, edit known) else continue
    lack = last.lack else continue

    // For the other two types, the root means "no service".
    kind = record.kind()
    is_dead = if kind == records.cname { lack is :no_name } else { target != names.root() }
    if is_dead {
      found.push(DeadEnd { owner, kind, target, last: last.name, lack })
    }
  }

  found
}

// A zone never gives out a record that one of its handoffs or DNAME records hides.
fn is_served(zone: Zone, owner: Name) -> Bool {
  owner.is_within(zone.apex) and replies.reply(zone, owner, records.a) is :found(_, _)
}
