import ./helpers { name }

fn zone(written: Str, take supply: Supply) -> Declaration {
  Declaration { name: name(written), path: "conf", line: 7, supply }
}

fn listing(config: Config, view: Str?) -> List<Text> {
  wanted_zones(config, view).map(wanted => match wanted.location {
    :file(file) => "{wanted.name} {file}"
    :lacking(unread) => "{wanted.name} {unread.path}: {unread.reason}"
  })
}

test "a view has to be named only if there are several, and the name has to match" {
  plain = Config { zones: [zone("a", :file("a")), zone("b", :other_type)] }
  expect listing(plain, none) == ["a. a"]
  expect listing(plain, "x") fails NoViewChosen {}

  var config = Config {}
  config.views["x"] = [zone("a", :file("x"))]
  expect listing(config, none) == ["a. x"]

  config.views["y"] = [zone("a", :file("y")), zone("b", :lacking("no file"))]
  expect listing(config, "x") == ["a. x"]
  expect listing(config, "y") == ["a. y", "b. conf: line 7: no file"]
  expect listing(config, none) fails NoViewChosen {}
  expect listing(config, each("X", "z", "")) fails NoViewChosen {}
}

test "in-view takes the other view's zone and nothing else, or says why it can't" {
  var config = Config {}
  config.views["x"] = ["a", "b", "c", "d", "e", "f"].map(each => zone(each, :in_view("y")))
  config.views["y"] = [
    zone("a", :file("y")),
    zone("b", :in_view("z")),
    zone("c", :in_view("x")),
    zone("d", :in_view("gone")),
    zone("e", :other_type),
    zone("g", :file("y")),
  ]

  config.views["z"] = ["a", "b", "f"].map(each => zone(each, :file("z")))
  expect listing(config, "x") == [
    "a. y",
    "b. z",
    "c. conf: line 7: its in-view goes round in a circle",
    "d. conf: line 7: its in-view leads to a view that doesn't have it",
    "f. conf: line 7: its in-view leads to a view that doesn't have it",
  ]
}
