// All that was loaded, and what's worked out from it once. It doesn't change while the user
// browses.
import ./alias_loops
import ./dead_ends
import ./disagreements
import ./faults { Fault, Filter }
import ./ledger { Ledger, Source }
import ./load { Loader }
import ./name_tree { NameTree }
import ./names { Name }
import ./records { Kind }
import ./server_addresses
import ./zones { Zones }

pub type Atlas {
  pub readonly zones: Zones,
  pub readonly ledger: Ledger,
  // The types to step through: the common ones, and then any others that the zones have.
  pub readonly kinds: List<Kind>,
  // The faults in each zone's servers or its handoff, by its apex.
  pub readonly warnings: Map<Name, List<Text>>,
  // Places in the ledger: first the files that were refused, and then those that were passed over.
  file_order: List<Size>,
  children: Children,
  faults: Map<Filter, List<Fault>>,
}

// The names in any zone that have others beneath them, and by each one's number, those labels,
// sorted.
type Children { parents: NameTree, labels: List<List<Text>> }

pub fn Atlas.new(take loader: Loader) -> Atlas {
  // Each filter's list has all that it found, and each fault of a zone is among its warnings.
  claim identical(result.zones, (old loader).zones)
    and identical(result.ledger, (old loader).ledger)
  claim every filter: Filter {
    is_permutation(result.faults_in(filter), find(result.zones, filter))
  }

  claim has_warnings_for(result.warnings, result.faults_in(:server_addresses))
  claim has_warnings_for(result.warnings, result.faults_in(:disagreements))

  // So is the stale glue of any server that it's handed off to, wherever that server is named.
  claim every warning: Fault {
    if disagreements.misleads(result.zones, warning) { has_warning_for(result.warnings, warning) }
  }

  children = children_in(loader.zones)
  kinds = kinds_in(loader.zones)
  faults = Map.of(Filter.all, filter => (filter, gather(loader.zones, filter)))

  var warnings = Map<Name, List<Text>>()
  add_warnings(edit warnings, faults[:server_addresses])
  add_warnings(edit warnings, faults[:disagreements])
  add_warnings(edit warnings, disagreements.misled_zones(loader.zones))

  var file_order: List<Size> = List.filled_by(loader.ledger.sources.size, at => at)
  file_order.sort_by(at => match loader.ledger.sources[at].status {
    :refused(_) => 0
    :passed_over(_) => 1
    :loaded(_) => 2
  })

  Atlas {
    zones: loader.zones,
    ledger: loader.ledger,
    kinds,
    warnings,
    file_order,
    children,
    faults,
  }
}

fn find(loaded: Zones, filter: Filter) -> List<Fault> {
  match filter {
    :alias_loops => alias_loops.find(loaded)
    :server_addresses => server_addresses.find(loaded)
    :disagreements => disagreements.find(loaded)
    :dead_ends => dead_ends.find(loaded)
  }
}

fn gather(loaded: Zones, filter: Filter) -> List<Fault> {
  claim is_permutation(result, find(loaded, filter))

  var found = find(loaded, filter)

  // The sort by subject is stable, so it leaves ties in this order.
  match filter.ties {
    :as_found => {}
    :by_label => found.sort_with((first, second) => first.label < second.label)
  }

  found.sort_with((first, second) => first.subject < second.subject)
  found
}

fn add_warnings(edit warnings: Map<Name, List<Text>>, found: [Fault]) {
  claim has_warnings_for(warnings, found)
  claim every fault: Fault {
    if has_warning_for(old warnings, fault) { has_warning_for(warnings, fault) }
  }

  for fault in found {
    warnings.get_or_insert(fault.subject, []).push(fault.sentence)
  }
}

pub spec fn has_warnings_for(warnings: Map<Name, List<Text>>, found: [Fault]) -> Bool {
  every fault in found { has_warning_for(warnings, fault) }
}

spec fn has_warning_for(warnings: Map<Name, List<Text>>, fault: Fault) -> Bool {
  warnings.get(fault.subject) is some(sentences) and sentences.has(fault.sentence)
}

pub fn Atlas.faults_in(self, filter: Filter) -> [Fault] { @faults[filter] }

fn kinds_in(loaded: Zones) -> List<Kind> {
  var kinds = Set.of([records.a, records.aaaa, records.cname, records.mx, records.txt, records.ns])
  for _, zone in loaded.by_apex {
    for _, held in zone.nodes {
      for record in held { kinds.add(record.kind()) }
    }
  }

  kinds.keys()
}

fn children_in(loaded: Zones) -> Children {
  var parents = NameTree.new(), labels: List<List<Text>> = [[]]
  for _, zone in loaded.by_apex {
    for name, _ in zone.nodes {
      parent = name.parent() else continue
      number = parents.add(parent)
      labels.grow_to(parents.branches.size + 1, [])
      labels[number].push(name.labels[parent.depth()])
    }
  }

  for (number, label), _ in parents.branches { labels[number].push(label) }
  for edit beneath in labels {
    beneath.sort()
    beneath.dedup()
  }

  Children { parents, labels }
}

pub fn Atlas.file_count(self) -> Size { @file_order.size }

pub fn Atlas.file_in_row(self, row: Size) -> read Source {
  from self

  @ledger.sources[@file_order[row]]
}

pub fn Atlas.refused_count(self) -> Size {
  @ledger.sources.count(source => source.status is :refused(_))
}

pub fn Atlas.passed_over_count(self) -> Size {
  @ledger.sources.count(source => source.status is :passed_over(_))
}

pub fn Atlas.labels_beneath(self, name: Name) -> [Text] {
  from self

  number = @children.parents.number_of(name) else return []
  @children.labels[number]
}

// Returns where a name comes among the labels beneath its parent, if any zone has it.
pub fn Atlas.position(self, name: Name) -> Size? {
  parent = try name.parent()
  @labels_beneath(parent).find(name.labels[parent.depth()])
}

// Says in a few words what the files have at this name.
pub fn Atlas.badge(self, name: Name) -> Text {
  if @zones.by_apex.has(name) { return "zone" }

  held = @zones.around(name)
    .flat_map(apex => records.mnemonics_of(@zones.zone_at(apex).records_at(name)))
  if held.has("NS") { "not loaded" } else { Set.of(held).keys().join(" ") }
}
