// The zones that were loaded, and the way down through them to one name.
import ./names { Name }
import ./records { Kind }
import ./replies { Reply }
import ./zone { Zone, is_under }

pub type Zones { pub readonly by_apex: Map<Name, Zone> = Map() }
  claim every apex, zone in @by_apex { zone.apex == apex }

pub fn Zones.new() -> Zones { Zones {} }

// Replaces any zone of the same name.
pub fn Zones.put(edit self, take zone: Zone) {
  apex = zone.apex
  @by_apex[apex] = zone
}

// Returns a zone that's known to be loaded, such as one that a descent visited.
pub fn Zones.zone_at(self, apex: Name) -> read Zone {
  from self

  @by_apex.get(apex) else panic("the zone is loaded")
}

// Returns the apex of each loaded zone that's at or above the name, from the top down.
pub fn Zones.around(self, name: Name) -> List<Name> {
  claim every apex: Name {
    result.has(apex) == (@by_apex.has(apex) and is_under(name, apex))
  }

  claim every apex in result { apex.labels.size <= result[result.size - 1].labels.size }

  var apexes = List<Name>()
  for depth in 0..name.depth() + 1 {
    apex = name.ancestor(depth)
    if @by_apex.has(apex) { apexes.push(apex) }
  }

  apexes
}

pub data Visit { apex: Name, reply: Reply }

// `gap` is the first zone that was handed off to but isn't loaded. Any visits after that are to
// deeper zones, which it may or may not hand off to in turn.
pub data Descent { name: Name, visits: List<Visit>, gap: Name? }

// Asks the highest loaded zone that holds the name, and follows its handoffs.
pub fn Zones.descend(self, name: Name, kind: Kind) -> Descent {
  claim result.name == name and is_descent(self, result, kind)

  var visits = List<Visit>(), gap: Name? = none, next_depth = 0
  for depth in 0..name.depth() + 1 {
    invariant if visits.is_empty() { next_depth == 0 }
    invariant is_outside_between(self, name, kind, next_depth, depth)
    invariant skips_no_zone(self, visits, name, kind)
    invariant is_first_gap(self, visits, gap)

    invariant if visits.last() is some(last) {
      last.reply is :handoff(cut)
        and next_depth == cut.labels.size
        and replies.is_handed_off(@by_apex[last.apex], cut, name, kind)
        and (depth <= next_depth or not @by_apex.has(cut))
    }

    // A zone doesn't answer for its own DS record, unless it's the root, which has no parent.
    if depth < next_depth or (kind == records.ds and 0 < depth == name.depth()) { continue }

    zone = @by_apex.get(name.ancestor(depth)) else continue
    reply = replies.reply(zone, name, kind)
    visits.push(Visit { apex: zone.apex, reply })

    :handoff(cut) = reply else break
    next_depth = cut.depth()
    if gap is none and not @by_apex.has(cut) { gap = cut }
  }

  Descent { name, visits, gap }
}

pub spec fn is_descent(zones: Zones, descent: Descent, kind: Kind) -> Bool {
  (every visit in descent.visits { is_true_visit(zones, visit, descent.name, kind) })
    and is_chain(zones, descent.visits)
    and skips_no_zone(zones, descent.visits, descent.name, kind)
    and is_first_gap(zones, descent.visits, descent.gap)
    and match descent.visits.last() {
      // It only stops short of an answer for want of a zone.
      none => is_outside(zones, descent.name, kind)
      some(last) => if last.reply is :handoff(cut) {
        leads_out(zones, last)
          and is_outside_between(
            zones,
            descent.name,
            kind,
            cut.labels.size,
            descent.name.labels.size + 1,
          )
      }
    }
}

spec fn is_true_visit(zones: Zones, visit: Visit, name: Name, kind: Kind) -> Bool {
  zones.by_apex.get(visit.apex) is some(asked)
    and name.is_within(asked.apex)
    and visit.reply == replies.reply(asked, name, kind)
}

pub spec fn leads_out(zones: Zones, visit: Visit) -> Bool {
  visit.reply is :handoff(cut) and not zones.by_apex.has(cut)
}

// Each visit but the last is a handoff, and the next is to that zone if it's loaded.
spec fn is_chain(zones: Zones, visits: [Visit]) -> Bool {
  every at in 1..visits.size {
    visits[at - 1].reply is :handoff(cut) and (visits[at].apex == cut or not zones.by_apex.has(cut))
  }
}

// The first visit is to the highest loaded zone that can answer, and each later one is to the
// highest from the handoff down.
spec fn skips_no_zone(zones: Zones, visits: [Visit], name: Name, kind: Kind) -> Bool {
  every at, visit in visits {
    spec top = if at > 0 and visits[at - 1].reply is :handoff(cut) { cut.labels.size } else { 0 }
    may_answer(visit.apex, name, kind)
      and top <= visit.apex.labels.size
      and is_outside_between(zones, name, kind, top, visit.apex.labels.size)
  }
}

spec fn is_first_gap(zones: Zones, visits: [Visit], gap: Name?) -> Bool {
  match gap {
    none => every visit in visits { not leads_out(zones, visit) }
    some(cut) => not zones.by_apex.has(cut) and any at, visit in visits {
      visit.reply == :handoff(cut)
        and every earlier in 0..at { not leads_out(zones, visits[earlier]) }
    }
  }
}

// No loaded zone whose apex has a depth in `from..to` could answer for this name.
spec fn is_outside_between(zones: Zones, name: Name, kind: Kind, from: Int, to: Int) -> Bool {
  every top: Name {
    if from <= top.labels.size < to and may_answer(top, name, kind) { not zones.by_apex.has(top) }
  }
}

// No loaded zone could answer for this name.
pub spec fn is_outside(zones: Zones, name: Name, kind: Kind) -> Bool {
  every top: Name {
    if may_answer(top, name, kind) { not zones.by_apex.has(top) }
  }
}

spec fn may_answer(apex: Name, name: Name, kind: Kind) -> Bool {
  is_under(name, apex) and not (kind == records.ds and apex == name and name.labels.size > 0)
}
