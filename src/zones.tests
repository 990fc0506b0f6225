import ./helpers { name, zones_of }

const root = ".|com NS ns.com."
const com = "com.|shop NS ns.shop|ns.shop A 192.0.2.1"
const shop = "shop.com.|ns A 192.0.2.2"

fn route(loaded: [Str], written: Str, kind: Kind = records.a) -> Text {
  descent = zones_of(loaded).descend(name(written), kind)
  visited = descent.visits.map(visit => "{visit.apex}").join(" ")
  if descent.gap is some(gap) { "{visited}, without {gap}" } else { visited }
}

test "a descent follows each handoff, in whatever order the zones were loaded" {
  expect route([shop, root, com], "ns.shop.com") == ". com. shop.com."
  expect route([shop, root, com], "shop.com") == ". com. shop.com."
  expect route([shop, root, com], "other.com") == ". com."
}

test "it starts at the highest zone that holds the name" {
  expect route([com, shop], "ns.shop.com") == "com. shop.com."
  expect route([com, shop], "shop.org") == ""
}

test "a handoff to a zone that isn't loaded is a gap" {
  expect route([root, com], "ns.shop.com") == ". com., without shop.com."
  expect route([root, shop], "ns.shop.com") == ". shop.com., without com."
}

test "of two gaps, the higher is the one that's named" {
  expect route([root, "shop.com.|eu NS ns.org."], "x.eu.shop.com") == ". shop.com., without com."
}

test "a zone that its parent doesn't hand off to is never asked" {
  expect route(["com.", shop], "ns.shop.com") == "com."
}

test "a DS record is asked of the parent" {
  expect route([com, shop], "shop.com", records.ds) == "com."
  expect route([shop], "shop.com", records.ds) == ""
  expect route([root], ".", records.ds) == "."
}
