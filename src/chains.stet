// What it means for a chain of aliases to reach an answer. Only claims use this. It keeps no record
// of the names that it has seen, so it shares no shortcut with a lookup or with a filter.
import ./lookup { Step }
import ./names { Name }
import ./records { Kind }
import ./zones { Zones }

pub spec data Steps { count: Int }

// A missing name, a missing type and an unknown count as answers. `rewrites` is how many there have
// been in a row before this name. A step that panics gives no answer.
pub spec fn is_answered(loaded: Zones, name: Name, kind: Kind, rewrites: Int) -> Bool {
  opaque
  any steps: Steps { answers_within(loaded, name, kind, rewrites, steps.count) }
}

pub spec fn answers_within(
  loaded: Zones,
  name: Name,
  kind: Kind,
  rewrites: Int,
  steps: Int,
) -> Bool {
  steps > 0
    and lookup.step_from(loaded, name, kind) returns _
    and match lookup.step_from(loaded, name, kind) {
      :done(ending) => ending is not :too_long
      :alias(next) => answers_within(loaded, next, kind, 0, steps - 1)
      :rewrite(next) =>
        rewrites < 256 and answers_within(loaded, next, kind, rewrites + 1, steps - 1)
    }
}

// The chain's answer is about `last`.
pub spec fn ends_at(loaded: Zones, name: Name, kind: Kind, rewrites: Int, last: Name) -> Bool {
  opaque
  any steps: Steps {
    end_within(loaded, name, kind, rewrites, steps.count) == last
  }
}

spec fn end_within(loaded: Zones, name: Name, kind: Kind, rewrites: Int, steps: Int) -> Name? {
  claim (result is not none) == answers_within(loaded, name, kind, rewrites, steps)

  if steps <= 0 or not (lookup.step_from(loaded, name, kind) returns _) { return none }
  match lookup.step_from(loaded, name, kind) {
    :done(:too_long) => none
    :done(_) => name
    :alias(next) => end_within(loaded, next, kind, 0, steps - 1)
    :rewrite(next) if rewrites < 256 => end_within(loaded, next, kind, rewrites + 1, steps - 1)
    :rewrite(_) => none
  }
}

pub proof fn take_step(loaded: Zones, name: Name, kind: Kind, rewrites: Int) {
  claim is_answered(loaded, name, kind, rewrites) == match lookup.step_from(loaded, name, kind) {
    :done(ending) => ending is not :too_long
    :alias(next) => is_answered(loaded, next, kind, 0)
    :rewrite(next) => rewrites < 256 and is_answered(loaded, next, kind, rewrites + 1)
  }

  found_within(loaded, name, kind, rewrites, 1)
}

pub proof fn take_step_to(loaded: Zones, name: Name, kind: Kind, rewrites: Int, last: Name) {
  claim ends_at(loaded, name, kind, rewrites, last) == match lookup.step_from(loaded, name, kind) {
    :done(ending) => ending is not :too_long and last == name
    :alias(next) => ends_at(loaded, next, kind, 0, last)
    :rewrite(next) => rewrites < 256 and ends_at(loaded, next, kind, rewrites + 1, last)
  }

  claim if ends_at(loaded, name, kind, rewrites, last) { is_answered(loaded, name, kind, rewrites) }

  ended_within(loaded, name, kind, rewrites, 1, last)
}

proof fn ended_within(
  loaded: Zones,
  name: Name,
  kind: Kind,
  rewrites: Int,
  count: Int,
  last: Name,
) {
  claim if end_within(loaded, name, kind, rewrites, count) == last {
    ends_at(loaded, name, kind, rewrites, last)
  }
}

// Two chains have the same end, if they have one.
pub spec fn end_alike(loaded: Zones, first: Name, later: Name, kind: Kind, rewrites: Int) -> Bool {
  every last: Name {
    ends_at(loaded, first, kind, 0, last) == ends_at(loaded, later, kind, rewrites, last)
  }
}

pub proof fn take_step_to_any(loaded: Zones, name: Name, kind: Kind, rewrites: Int) {
  claim every last: Name {
    ends_at(loaded, name, kind, rewrites, last) == match lookup.step_from(loaded, name, kind) {
      :done(ending) => ending is not :too_long and last == name
      :alias(next) => ends_at(loaded, next, kind, 0, last)
      :rewrite(next) => rewrites < 256 and ends_at(loaded, next, kind, rewrites + 1, last)
    }
  } by {
    take_step_to(loaded, name, kind, rewrites, last)
  }
}

pub proof fn end_is_an_answer(loaded: Zones, name: Name, kind: Kind) {
  claim every last: Name {
    if ends_at(loaded, name, kind, 0, last) { is_answered(loaded, name, kind, 0) }
  }
}

proof fn found_within(loaded: Zones, name: Name, kind: Kind, rewrites: Int, count: Int) {
  claim if answers_within(loaded, name, kind, rewrites, count) {
    is_answered(loaded, name, kind, rewrites)
  }
}

// If each of some names is an alias for another of them, none is ever answered.
pub proof fn circle_has_no_answer(
  loaded: Zones,
  circle: Set<Name>,
  name: Name,
  kind: Kind,
  rewrites: Int,
) {
  require circle.has(name) and leads_only_to(loaded, circle, name, kind)

  claim not is_answered(loaded, name, kind, rewrites)

  prove every steps: Steps {
    not answers_within(loaded, name, kind, rewrites, steps.count)
  } by {
    stays_in_circle(loaded, circle, name, kind, rewrites, steps.count)
  }
}

// Each of `passed` is an alias for another of them, or for `last`.
pub spec fn leads_only_to(loaded: Zones, passed: Set<Name>, last: Name, kind: Kind) -> Bool {
  every name in passed {
    lookup.step_from(loaded, name, kind) is :alias(next) | :rewrite(next)
      and (next == last or passed.has(next))
  }
}

proof fn stays_in_circle(
  loaded: Zones,
  circle: Set<Name>,
  name: Name,
  kind: Kind,
  rewrites: Int,
  steps: Int,
) {
  require circle.has(name) and leads_only_to(loaded, circle, name, kind)

  claim not answers_within(loaded, name, kind, rewrites, steps)

  if steps > 0 {
    match lookup.step_from(loaded, name, kind) {
      :alias(next) => stays_in_circle(loaded, circle, next, kind, 0, steps - 1)
      :rewrite(next) => stays_in_circle(loaded, circle, next, kind, rewrites + 1, steps - 1)
      :done(_) => {}
    }
  }
}

// The chain from `first` comes to `later` after at least one step, with `rewrites` in a row. So
// they have the same fate, and any answer is nearer to `later`.
pub spec fn comes_to(loaded: Zones, first: Name, later: Name, kind: Kind, rewrites: Int) -> Bool {
  is_answered(loaded, first, kind, 0) == is_answered(loaded, later, kind, rewrites)
    and end_alike(loaded, first, later, kind, rewrites)
    and every steps: Steps {
      if answers_within(loaded, first, kind, 0, steps.count) {
        answers_within(loaded, later, kind, rewrites, steps.count - 1)
      }
    }
}

proof fn one_more_step(loaded: Zones, name: Name, kind: Kind, rewrites: Int, steps: Int) {
  claim if answers_within(loaded, name, kind, rewrites, steps - 1) {
    answers_within(loaded, name, kind, rewrites, steps)
  }

  if steps > 0 {
    match lookup.step_from(loaded, name, kind) {
      :alias(next) => one_more_step(loaded, next, kind, 0, steps - 1)
      :rewrite(next) => one_more_step(loaded, next, kind, rewrites + 1, steps - 1)
      :done(_) => {}
    }
  }
}

// A chain that has come to `name`, or starts there, comes to the name after it too.
pub proof fn comes_further(loaded: Zones, first: Name, name: Name, kind: Kind, rewrites: Int) {
  require (first == name and rewrites == 0) or comes_to(loaded, first, name, kind, rewrites)

  claim match lookup.step_from(loaded, name, kind) {
    :done(ending) => is_answered(loaded, first, kind, 0) == (ending is not :too_long)
      and every last: Name {
        ends_at(loaded, first, kind, 0, last) == (ending is not :too_long and last == name)
      }
    :alias(next) => comes_to(loaded, first, next, kind, 0)
    :rewrite(next) => if rewrites < 256 {
      comes_to(loaded, first, next, kind, rewrites + 1)
    } else {
      not is_answered(loaded, first, kind, 0)
    }
  }

  take_step(loaded, name, kind, rewrites)
  take_step_to_any(loaded, name, kind, rewrites)
  prove every steps: Steps {
    if answers_within(loaded, first, kind, 0, steps.count) {
      answers_within(loaded, name, kind, rewrites, steps.count)
    }
  } by {
    one_more_step(loaded, name, kind, rewrites, steps.count)
  }
}

pub proof fn comes_through(loaded: Zones, first: Name, middle: Name, last: Name, kind: Kind) {
  claim if comes_to(loaded, first, middle, kind, 0) and comes_to(loaded, middle, last, kind, 0) {
    comes_to(loaded, first, last, kind, 0)
  }

  prove every steps: Steps {
    if answers_within(loaded, middle, kind, 0, steps.count - 1) {
      answers_within(loaded, middle, kind, 0, steps.count)
    }
  } by {
    one_more_step(loaded, middle, kind, 0, steps.count)
  }
}

pub proof fn return_has_no_answer(loaded: Zones, name: Name, kind: Kind) {
  claim if comes_to(loaded, name, name, kind, 0) { not is_answered(loaded, name, kind, 0) }

  prove every steps: Steps {
    if comes_to(loaded, name, name, kind, 0) {
      not answers_within(loaded, name, kind, 0, steps.count)
    }
  } by {
    keeps_returning(loaded, name, kind, steps)
  }
}

proof fn keeps_returning(loaded: Zones, name: Name, kind: Kind, steps: Steps) {
  require comes_to(loaded, name, name, kind, 0)
  decreases max(steps.count, 0)

  claim not answers_within(loaded, name, kind, 0, steps.count)

  if steps.count > 0 {
    keeps_returning(loaded, name, kind, Steps { count: steps.count - 1 })
  }
}
