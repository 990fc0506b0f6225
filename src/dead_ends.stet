// Finds the CNAME, MX and SRV records that point at nothing.
import ./alias_ends { End }
import ./faults { Fault }
import ./lookup
import ./names { Name }
import ./question { Question }
import ./records { Kind, Record }
import ./replies
import ./targets
import ./zone { Zone }
import ./zones { Zones }

table Lack   | label: Str     | predicate: Str {
  no_name    | "no such name" | "doesn't exist"
  no_address | "no address"   | "has no A or AAAA record"
}

// `owner` has a record that points at `target`, whose aliases come to `last`.
data DeadEnd { owner: Name, kind: Kind, target: Name, last: Name, lack: Lack }

pub fn find(loaded: Zones) -> List<Fault> {
  var found = List<Fault>(), rows = Set<(Name, Text)>()
  for dead in take all_in(loaded) {
    fault = fault_for(dead)
    if rows.add((fault.subject, fault.label)) { found.push(fault) }
  }

  found
}

fn fault_for(dead: DeadEnd) -> Fault {
  kind = dead.kind.mnemonic()
  onward = if dead.last == dead.target { "" } else { ", whose aliases come to {dead.last}" }
  Fault {
    subject: dead.owner,
    label: "{kind} {dead.lack.label}: {dead.last}",
    sentence: "The {kind} record of {dead.owner} points at {dead.target}{onward}, which {dead.lack.predicate}.",
    evidence: Question { name: dead.target, kind: records.a },
    record_kind: dead.kind,
  }
}

fn all_in(loaded: Zones) -> List<DeadEnd> {
  var found = List<DeadEnd>(), known = Map<Name, End>()
  for _, zone in loaded.by_apex {
    for owner, held in zone.nodes {
      for record in held {
        if dead_end_at(loaded, zone, owner, record, edit known) is some(dead) { found.push(dead) }
      }
    }
  }

  found
}

fn dead_end_at(
  loaded: Zones,
  zone: Zone,
  owner: Name,
  record: Record,
  edit known: Map<Name, End>,
) -> DeadEnd? {
  kind = record.kind()
  target = try targets.target_of(record)
  if kind != records.cname and target == names.root() { return none }  // "no service"

  last = try alias_ends.end_of(loaded, target, edit known)
  lack = try lack_at(loaded, last.value, kind)
  if not is_served(zone, owner, kind) { return none }
  DeadEnd { owner, kind, target, last: last.value, lack }
}

// Says what's wrong with the name that a record of this type comes to.
fn lack_at(loaded: Zones, last: Name, kind: Kind) -> Lack? {
  match lookup.step_from(loaded, last, records.a) {
    :done(:no_name) => :no_name
    :done(:no_type)
      if kind != records.cname
        and lookup.step_from(loaded, last, records.aaaa) is :done(:no_type) => :no_address
    else => none
  }
}

// A zone never gives out a record that one of its handoffs or DNAME records hides.
fn is_served(zone: Zone, owner: Name, kind: Kind) -> Bool {
  owner.is_within(zone.apex) and replies.reply(zone, owner, kind) is :found(_, _)
}
