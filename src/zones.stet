// The zones that were loaded, and the way down through them to one name.
import ./names { Name }
import ./records { Kind }
import ./replies { Reply }
import ./zone { Zone, is_under }

pub type Zones { pub readonly by_apex: Map<Name, Zone> = Map() }
  claim every apex, zone in @by_apex { zone.apex == apex }

pub fn Zones.new() -> Zones { Zones {} }

pub fn Zones.add(edit self, take zone: Zone) {
  require not @by_apex.has(zone.apex)

  apex = zone.apex
  @by_apex[apex] = zone
}

// Returns a zone that's known to be loaded, such as one that a descent visited.
pub fn Zones.loaded(self, apex: Name) -> read Zone {
  from self

  @by_apex.get(apex) else panic("the zone is loaded")
}

// Returns the apex of each loaded zone that's at or above the name, from the top down.
pub fn Zones.around(self, name: Name) -> List<Name> {
  var apexes = List<Name>()
  for depth in 0..=name.depth() {
    apex = name.ancestor(depth)
    if @by_apex.has(apex) { apexes.push(apex) }
  }

  apexes
}

pub data Visit { apex: Name, reply: Reply }

// `gap` is the first zone that was handed off to but isn't loaded. Any visits after that are to
// deeper zones, which it may or may not hand off to in turn.
pub data Descent { name: Name, visits: List<Visit>, gap: Name? }

// Asks the highest loaded zone that holds the name, and follows its handoffs.
pub fn Zones.descend(self, name: Name, kind: Kind) -> Descent {
  claim result.name == name
  claim every visit in result.visits { is_true_visit(self, visit, name, kind) }
  claim (result.gap is none) == every visit in result.visits { not leads_out(self, visit) }
  claim is_chain(self, result.visits)

  // It only stops short of an answer for want of a zone.
  claim if result.visits.last() is some(last) and last.reply is :handoff(_) {
    result.gap is not none
  }

  claim if result.visits.is_empty() { is_outside(self, name, kind) }

  var visits = List<Visit>(), gap: Name? = none, next_depth = 0
  for depth in 0..name.depth() + 1 {
    invariant if visits.is_empty() {
      next_depth == 0 and every top: Name {
        if top.labels.size < depth and may_answer(top, name, kind) { not @by_apex.has(top) }
      }
    }

    invariant if visits.last() is some(last) {
      last.reply is :handoff(cut)
        and next_depth == cut.labels.size
        and replies.is_handed_off(@by_apex[last.apex], cut, name, kind)
        and (depth <= next_depth or not @by_apex.has(cut))
    }

    // A zone doesn't answer for its own DS record, unless it's the root, which has no parent.
    if depth < next_depth or (kind == records.ds and 0 < depth == name.depth()) { continue }

    zone = @by_apex.get(name.ancestor(depth)) else continue
    reply = replies.reply(zone, name, kind)
    visits.push(Visit { apex: zone.apex, reply })

    :handoff(cut) = reply else break
    next_depth = cut.depth()
    if gap is none and not @by_apex.has(cut) { gap = cut }
  }

  Descent { name, visits, gap }
}

spec fn is_true_visit(zones: Zones, visit: Visit, name: Name, kind: Kind) -> Bool {
  zones.by_apex.get(visit.apex) is some(asked)
    and name.is_within(asked.apex)
    and visit.reply == replies.reply(asked, name, kind)
}

pub spec fn leads_out(zones: Zones, visit: Visit) -> Bool {
  visit.reply is :handoff(cut) and not zones.by_apex.has(cut)
}

// Each visit but the last is a handoff, and the next is to that zone if it's loaded.
spec fn is_chain(zones: Zones, visits: [Visit]) -> Bool {
  every at in 1..visits.size {
    visits[at - 1].reply is :handoff(cut) and (visits[at].apex == cut or not zones.by_apex.has(cut))
  }
}

// No loaded zone could answer for this name.
pub spec fn is_outside(zones: Zones, name: Name, kind: Kind) -> Bool {
  every top: Name {
    if may_answer(top, name, kind) { not zones.by_apex.has(top) }
  }
}

spec fn may_answer(apex: Name, name: Name, kind: Kind) -> Bool {
  is_under(name, apex) and not (kind == records.ds and apex == name and name.labels.size > 0)
}
