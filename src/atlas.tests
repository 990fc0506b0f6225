import ./model { World, dotted }

fn atlas_of(world: World) -> Atlas {
  var loader = Loader.new()
  for apex in world.apexes { loader.add_contents("test", world.file(apex)) }
  Atlas.new(loader)
}

test "stale glue is a warning in the server's zone and in each that it serves, and no other" (
  seed: u32,
) {
  world = model.served_world(seed)
  var expected = Set<Text>()
  for fact in world.facts {
    if fact.kind != "NS" { continue }

    home = world.home_against_glue(fact.apex, fact.value) else continue
    news = "{dotted(fact.apex)} {fact.value}"
    expected.add("{home} {news}")
    if world.ask(fact.apex, fact.owner, "NS") == "cut {fact.owner}" {
      expected.add("{fact.owner} {news}")
    }
  }

  var warned = Set<Text>()
  for apex, sentences in atlas_of(world).warnings {
    for sentence in sentences {
      (parent, some(rest)) = sentence.cut_text(" has the glue ") else continue
      server = (rest.cut_text(" for ").1 else "").cut(',').0
      warned.add("{apex} {parent} {server}")
    }
  }

  expect warned == expected
}
