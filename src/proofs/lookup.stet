// Why every lookup ends: there are only so many names that a CNAME can lead to.
part of lookup

pub spec fn alias_targets(loaded: Zones) -> [Name] {
  loaded.by_apex.values().flat_map(zone => targets_in_zone(zone))
}

spec fn targets_in_zone(zone: Zone) -> [Name] {
  zone.nodes.values().flat_map(held => targets_in(held))
}

spec fn targets_in(held: [Record]) -> [Name] {
  claim every record in held {
    if record.data is :alias(target) { result.has(target) }
  }

  last = held.last() else return []
  earlier = targets_in(held[..held.size - 1])
  if last.data is :alias(target) { earlier + [target] } else { earlier }
}

spec fn unseen_count(targets: [Name], seen: Set<Name>, current: Name) -> Int {
  targets.count(target => target != current and not seen.has(target))
}

proof fn flat_map_has<T: Exact>(items: [T], f: fn(T) -> [Name], wanted: Name) {
  claim if any item in items { f(item).has(wanted) } { items.flat_map(f).has(wanted) }
}

proof fn target_is_listed(loaded: Zones, descent: Descent, kind: Kind, target: Name) {
  require is_descent(loaded, descent, kind)
  require descent.visits.last() is some(visit)
    and visit.reply is :found(_, :alias(next))
    and next == target

  claim alias_targets(loaded).has(target)

  spec visit = descent.visits[descent.visits.size - 1]
  spec asked = loaded.by_apex[visit.apex]
  :found(owner, _) = visit.reply else return
  prove targets_in(asked.nodes[owner]).has(target)
  flat_map_has(asked.nodes.values(), held => targets_in(held), target)
  flat_map_has(loaded.by_apex.values(), zone => targets_in_zone(zone), target)
}

proof fn fewer_are_unseen(
  targets: [Name],
  before: Set<Name>,
  after: Set<Name>,
  current: Name,
  next: Name,
) {
  require every name: Name { after.has(name) == (before.has(name) or name == current) }

  claim unseen_count(targets, after, next) <= unseen_count(targets, before, current)
  claim if targets.has(next) and not after.has(next) {
    unseen_count(targets, after, next) < unseen_count(targets, before, current)
  }

  if targets.size > 0 {
    fewer_are_unseen(targets[..targets.size - 1], before, after, current, next)
  }
}
