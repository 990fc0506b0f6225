// Picks one of a configuration's views, and finds the file for each of its zones.
import ./config { Config, Declaration, Supply, Unread }
import ./names { Name }

// A zone that has to be loaded, or else listed with the reason that it isn't.
pub data Wanted { name: Name, location: Location }
pub type Location = file(Text) | lacking(Unread)

pub data NoViewChosen {}

// What each view says of each of its zones.
type Supplies = Map<(Text, Name), Supply>

pub fn wanted_zones(config: Config, view: Str?) -> List<Wanted> {
  claim succeeds == if view is some(name) { config.views.has(name) } else { config.views.size <= 1 }

  // Each of that view's zones is wanted, unless it's of another type or is taken from another view.
  claim if succeeds {
    every zone in declared_in(config, view) {
      match zone.supply {
        :file(file) => result.has(Wanted { name: zone.name, location: :file(file) })
        :lacking(_) => any wanted in result { wanted.name == zone.name }
        :in_view(_) | :other_type => true
      }
    }
  }

  // No other zone is wanted, and only an in-view gives one a file that the view didn't name.
  claim if succeeds {
    every wanted in result {
      any zone in declared_in(config, view) { is_wanted_for(wanted, zone) }
    }
  }

  var supplies = Supplies()
  for view_name, zones in config.views {
    for zone in zones {
      _ = supplies.get_or_insert((view_name, zone.name), zone.supply)
    }
  }

  declared_in(config, view).filter_map(zone => wanted_for(zone, supplies))
}

fn declared_in(config: Config, view: Str?) -> [Declaration] {
  from config

  claim if succeeds and view is some(name) { result == config.views[name] }
  claim if succeeds and view is none {
    (every _, zones in config.views { result == zones })
      and if config.views.is_empty() { result == config.zones }
  }

  if view is some(name) { return config.views.get(name) else fail NoViewChosen {} }
  if config.views.size > 1 { fail NoViewChosen {} }

  for _, only in config.views { return only }
  config.zones
}

// Returns none for a zone of a type that's skipped.
fn wanted_for(zone: Declaration, supplies: Supplies) -> Wanted? {
  claim if result is some(wanted) { is_wanted_for(wanted, zone) }
  claim if zone.supply is :file(_) | :lacking(_) { result is not none }

  var supply = zone.supply, visited = Set<Text>()
  loop {
    invariant supply == zone.supply or zone.supply is :in_view(_)

    match supply {
      :file(file) => return Wanted { name: zone.name, location: :file(file) }
      :lacking(reason) => return lacking(zone, reason)
      :other_type => return none
      :in_view(view) => {
        if not visited.add(view) { return lacking(zone, "its in-view goes round in a circle") }
        supply = supplies.get((view, copy zone.name))
          else return lacking(zone, "its in-view leads to a view that doesn't have it")
      }
    }
  }
}

spec fn is_wanted_for(wanted: Wanted, zone: Declaration) -> Bool {
  wanted.name == zone.name and match zone.supply {
    :file(file) => wanted.location == :file(file)
    :lacking(_) => wanted.location is :lacking(_)
    :in_view(_) => true
    :other_type => false
  }
}

fn lacking(zone: Declaration, reason: Str) -> Wanted {
  unread = Unread { path: zone.path, reason: "line {zone.line}: {reason}" }
  Wanted { name: zone.name, location: :lacking(unread) }
}
