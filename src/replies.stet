// What one zone says about a name. This is the search of RFC 1034, 4.3.2, with the wildcards of RFC
// 4592 and the DNAME records of RFC 6672.
import ./names { Name }
import ./records { Kind, Record }
import ./zone { Zone, exists_in, held_by, is_under }

pub type Reply =
  | handoff(Name)         // to the zone that has this apex
  | redirect(Name, Name)  // a DNAME's owner, which is above the name, and its target
  | found(Name, Holding)  // the name itself, or else the wildcard that stands in for it
  | no_name(Name)         // the nearest name above it that does exist

// What a name holds for the type that was asked for.
pub type Holding = records(List<Record>) | alias(Name) | no_type

pub fn reply(zone: Zone, name: Name, kind: Kind) -> Reply {
  require name.is_within(zone.apex)

  // A name that exists is never missing, and no wildcard answers for it.
  claim if exists_in(zone.nodes, name) {
    result is not :no_name(_) and if result is :found(source, _) { source == name }
  }

  // One that doesn't exist gets the wildcard at its closest encloser, or else is missing.
  claim if result is :found(source, holding) {
    exists_in(zone.nodes, source)
      and holding == holding_of(zone.records_at(source), kind)
      and (source == name
        or (source.parent() is some(top)
          and source == top.wildcard()
          and encloses(zone, top, name)))
  }

  claim if result is :no_name(top) {
    encloses(zone, top, name) and not exists_in(zone.nodes, top.wildcard())
  }

  // The zone speaks for the name unless something on the way down diverts it, and the first such
  // thing wins.
  claim every top: Name {
    if is_handed_off(zone, top, name, kind) or is_redirected(zone, top, name) {
      match result {
        :handoff(cut) => cut.labels.size <= top.labels.size
        :redirect(owner, _) =>
          owner.labels.size <= top.labels.size and not is_handed_off(zone, owner, name, kind)
        else => false
      }
    }
  }

  claim if result is :handoff(cut) { is_handed_off(zone, cut, name, kind) }
  claim if result is :redirect(owner, target) {
    is_redirected(zone, owner, name)
      and held_by(zone.nodes, owner).first_where(record => record.data is :redirect(_))?.data
        == :redirect(target)
  }

  var depth = zone.apex.depth()
  loop {
    invariant zone.apex.labels.size <= depth <= name.labels.size
    invariant every top: Name {
      if top.labels.size < depth {
        not is_handed_off(zone, top, name, kind) and not is_redirected(zone, top, name)
      }
    }

    here = name.ancestor(depth)
    held = zone.records_at(here)
    is_last = depth == name.depth()

    // A DS record belongs to the parent's side of a handoff.
    is_cut = depth > zone.apex.depth() and held.any(record => record.data is :server(_))
    if is_cut and not (is_last and kind == records.ds) { return :handoff(here) }
    if is_last { return :found(here, holding_of(held, kind)) }

    if zone.redirecting.has(here) {
      for record in held {
        if record.data is :redirect(target) { return :redirect(here, target) }
      }
    }

    if not zone.has(name.ancestor(depth + 1)) {
      wildcard = here.wildcard()
      if not zone.has(wildcard) { return :no_name(here) }
      return :found(wildcard, holding_of(zone.records_at(wildcard), kind))
    }

    depth += 1
  }
}

pub fn holding_of(held: [Record], kind: Kind) -> Holding {
  claim (result is :records(_)) == any record in held { record.kind() == kind }
  claim if result is :records(found) { found == held.filter(record => record.kind() == kind) }
  claim if result is :alias(target) {
    any record in held { record.data == :alias(target) }
  }

  claim if result is :no_type {
    every record in held { record.data is not :alias(_) }
  }

  matching = held.filter(record => record.kind() == kind)
  if not matching.is_empty() { return :records(matching) }

  for record in held {
    if record.data is :alias(target) { return :alias(target) }
  }

  :no_type
}

// `top` is the closest encloser of `name`: it exists, and nothing between the two does, nor `name`.
pub spec fn encloses(zone: Zone, top: Name, name: Name) -> Bool {
  is_under(name, top) and top != name and exists_in(zone.nodes, top) and every lower: Name {
    if is_under(name, lower) and lower.labels.size > top.labels.size {
      not exists_in(zone.nodes, lower)
    }
  }
}

// The zone hands this very name off, and nothing above it diverts the way there.
pub spec fn hands_off(zone: Zone, cut: Name) -> Bool {
  cut.is_within(zone.apex) and reply(zone, cut, records.ns) == :handoff(cut)
}

pub spec fn is_handed_off(zone: Zone, cut: Name, name: Name, kind: Kind) -> Bool {
  is_under(name, cut)
    and cut.labels.size > zone.apex.labels.size
    and not (cut == name and kind == records.ds)
    and any record in held_by(zone.nodes, cut) { record.data is :server(_) }
}

pub spec fn is_redirected(zone: Zone, owner: Name, name: Name) -> Bool {
  is_under(name, owner)
    and zone.apex.labels.size <= owner.labels.size < name.labels.size
    and any record in held_by(zone.nodes, owner) { record.data is :redirect(_) }
}
