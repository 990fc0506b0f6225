// Why one name can stand for others: a DNAME that rewrites it rewrites all else beneath its owner.
part of rewrites

// If `later`, which comes `count` rewrites after `first`, is hopeless, then so is `first`.
spec fn passes_fate_to(loaded: Zones, first: Name, later: Name, count: Int) -> Bool {
  every steps: Steps {
    if is_hopeless(loaded, later, steps.count + count) { is_hopeless(loaded, first, steps.count) }
  }
}

proof fn is_hopeless_itself(loaded: Zones, name: Name, steps: Steps) {
  claim if is_hopeless(loaded, name, steps.count) and name.labels.size > 0 and steps.count <= 256 {
    not is_answered(loaded, name, records.a, steps.count)
  }
}

proof fn shares_fate(loaded: Zones, first: Name, other: Name, rewrites: Int) {
  require is_hopeless(loaded, first, 0) and is_stand_in_for(first, other) and rewrites >= 0

  claim is_hopeless(loaded, other, rewrites)
}

proof fn take_rewrite(loaded: Zones, first: Name, later: Name, count: Int) {
  require passes_fate_to(loaded, first, later, count)

  claim match lookup.step_from(loaded, later, records.a) {
    :rewrite(next) => passes_fate_to(loaded, first, next, count + 1)
    :done(:too_long) => is_hopeless(loaded, first, 0)
    else => true
  }

  spec step = lookup.step_from(loaded, later, records.a)
  prove every steps: Steps {
    if step is :done(:too_long)
        or (step is :rewrite(next) and is_hopeless(loaded, next, steps.count + count + 1)) {
      is_hopeless(loaded, later, steps.count + count)
    }
  } by {
    step_back(loaded, later, steps.count + count)
  }
}

proof fn step_back(loaded: Zones, name: Name, rewrites: Int) {
  claim if leads_to_no_hope(loaded, lookup.step_from(loaded, name, records.a), rewrites) {
    is_hopeless(loaded, name, rewrites)
  }

  spec step = lookup.step_from(loaded, name, records.a)
  prove every other: Name {
    every steps: Steps {
      if leads_to_no_hope(loaded, step, rewrites)
          and is_stand_in_for(name, other)
          and rewrites <= steps.count <= 256 {
        not is_answered(loaded, other, records.a, steps.count)
      }
    }
  } by {
    step_back_for(loaded, name, other, rewrites, Steps { count: steps.count + 1 })
  }
}

spec fn leads_to_no_hope(loaded: Zones, step: Step, rewrites: Int) -> Bool {
  step is :done(:too_long) or (step is :rewrite(next) and is_hopeless(loaded, next, rewrites + 1))
}

proof fn step_back_for(loaded: Zones, name: Name, other: Name, rewrites: Int, after: Steps) {
  claim if leads_to_no_hope(loaded, lookup.step_from(loaded, name, records.a), rewrites)
      and is_stand_in_for(name, other)
      and rewrites < after.count {
    not is_answered(loaded, other, records.a, after.count - 1)
  }

  if is_stand_in_for(name, other) and lookup.step_from(loaded, other, records.a) returns _ {
    steps_alike(loaded, name, other)
  }
}

proof fn goes_round(loaded: Zones, first: Name, later: Name, period: Int, steps: Steps) {
  require period > 0
    and passes_fate_to(loaded, first, later, period)
    and is_stand_in_for(first, later)
  decreases max(257 - steps.count, 0)

  claim is_hopeless(loaded, first, steps.count)

  if steps.count <= 256 {
    goes_round(loaded, first, later, period, Steps { count: steps.count + period })
  }
}

proof fn steps_alike(loaded: Zones, first: Name, other: Name) {
  require is_stand_in_for(first, other)

  claim match (
    lookup.step_from(loaded, first, records.a),
    lookup.step_from(loaded, other, records.a),
  ) {
    (:rewrite(next), :rewrite(other_next)) => is_stand_in_for(next, other_next)
    (:rewrite(_) | :done(:too_long), step) => step is :done(:too_long)
    else => true
  }

  spec way = loaded.descend(first, records.a)
  spec other_way = loaded.descend(other, records.a)
  if way.visits.last()?.reply is some(:redirect(owner, target)) {
    visits_alike(loaded, way, other_way, owner, way.visits.size - 1)
    prove other_way.visits.last() == way.visits.last()
    bytes_when_moved(first, owner, target)
    bytes_when_moved(other, owner, target)
  }
}

proof fn bytes_when_moved(name: Name, owner: Name, target: Name) {
  require is_under(name, owner)

  claim names.bytes_sent(target.labels + name.labels[owner.labels.size..])
    == names.bytes_sent(name.labels)
      + names.bytes_sent(target.labels)
      - names.bytes_sent(owner.labels)
}

spec fn ends_in_dname(loaded: Zones, way: Descent, owner: Name) -> Bool {
  is_descent(loaded, way, records.a)
    and way.visits.last() is some(last)
    and last.reply is :redirect(top, _)
    and top == owner
}

proof fn visits_alike(loaded: Zones, way: Descent, other: Descent, owner: Name, at: Int) {
  require ends_in_dname(loaded, way, owner) and is_descent(loaded, other, records.a)
  require is_under(other.name, owner) and other.name != owner and 0 <= at < way.visits.size

  claim other.visits.get(at) == way.visits[at]

  if at > 0 { visits_alike(loaded, way, other, owner, at - 1) }
  stays_above(loaded, way, owner, at)
  prove is_under(other.name, way.visits[at].apex)
  prove other.visits.get(at)?.apex == way.visits[at].apex
  replies_alike(loaded.by_apex[way.visits[at].apex], way.name, other.name, owner)
}

proof fn stays_above(loaded: Zones, way: Descent, owner: Name, at: Int) {
  require ends_in_dname(loaded, way, owner) and 0 <= at < way.visits.size
  decreases way.visits.size - at

  claim is_under(way.name, owner) and owner != way.name and is_under(owner, way.visits[at].apex)
  claim turns_above(way.visits[at].reply, owner)

  if at + 1 < way.visits.size { stays_above(loaded, way, owner, at + 1) }
}

spec fn turns_above(reply: replies.Reply, owner: Name) -> Bool {
  reply is :handoff(top) | :redirect(top, _) and is_under(owner, top)
}

proof fn replies_alike(zone: Zone, first: Name, other: Name, owner: Name) {
  require is_under(first, owner) and first != owner and is_under(other, owner) and other != owner
  require is_under(owner, zone.apex)

  claim if turns_above(replies.reply(zone, first, records.a), owner) {
    replies.reply(zone, other, records.a) == replies.reply(zone, first, records.a)
  }
}
