// One zone: which names exist in it, and the records that each has.
import addr { Addr }
import ./name_tree { NameTree }
import ./names { Name }
import ./records { Kind, Record }

pub type Zone {
  pub readonly apex: Name,
  // The names that have records.
  pub readonly nodes: Map<Name, List<Record>>,
  // Every name above one of those, up to the root.
  parents: NameTree,
  // The names that have a DNAME, so that a lookup needn't read all that the apex has to find one.
  pub readonly redirecting: Set<Name>,
}
  claim keeps_what_exists(@nodes, @parents)
  claim @nodes.has(@apex)
  claim every name: Name {
    @redirecting.has(name) == any record in held_by(@nodes, name) { record.data is :redirect(_) }
  }

spec fn keeps_what_exists(nodes: Map<Name, List<Record>>, parents: NameTree) -> Bool {
  every name: Name {
    (nodes.has(name) or parents.has(name)) == exists_in(nodes, name)
  }
}

// A name exists if it, or any name beneath it, has a record (RFC 4592, 2.2).
pub spec fn exists_in(nodes: Map<Name, List<Record>>, name: Name) -> Bool {
  any owner: Name { held_by(nodes, owner).size > 0 and is_under(owner, name) }
}

pub spec fn held_by(nodes: Map<Name, List<Record>>, name: Name) -> [Record] {
  held = nodes.get(name) else return []
  held
}

pub spec fn is_under(name: Name, top: Name) -> Bool {
  top.labels.size <= name.labels.size and name.labels[..top.labels.size] == top.labels
}

pub fn Zone.new(apex: Name, take soa: Record) -> Zone {
  claim result.apex == apex and held_by(result.nodes, apex) == [soa]
  claim every other: Name { other == apex or held_by(result.nodes, other).size == 0 }

  var nodes = Map<Name, List<Record>>(), parents = NameTree.new(), redirecting = Set<Name>()
  if soa.data is :redirect(_) { redirecting.add(apex) }
  insert(edit nodes, edit parents, apex, soa)
  Zone { apex, nodes, parents, redirecting }
}

pub fn Zone.has(self, name: Name) -> Bool {
  claim result == exists_in(@nodes, name)

  @nodes.has(name) or @parents.number_of(name) is not none
}

pub fn Zone.records_at(self, name: Name) -> [Record] {
  from self

  @nodes.get(name) else return []
}

pub fn Zone.records_of(self, name: Name, kind: Kind) -> List<Record> {
  @records_at(name).filter(record => record.kind() == kind)
}

pub fn Zone.serial(self) -> u32 {
  for record in @records_at(@apex) {
    if record.data is :authority(serial, _) { return serial }
  }

  panic("a zone has an SOA")
}

// Returns the names in the NS records at this name.
pub fn Zone.servers_at(self, name: Name) -> List<Name> {
  claim every server: Name { result.has(server) == @lists_server(name, server) }

  @records_at(name).filter_map(record => if record.data is :server(server) { server } else { none })
}

pub fn Zone.addresses_at(self, name: Name) -> List<Addr> {
  claim every address: Addr { result.has(address) == @lists_address(name, address) }
  claim result.is_empty() != @has_address(name)

  @records_at(name).filter_map(record => if record.data is :address(found) { found } else { none })
}

pub spec fn Zone.lists_server(self, name: Name, server: Name) -> Bool {
  any record in held_by(@nodes, name) { record.data == :server(server) }
}

pub spec fn Zone.lists_address(self, name: Name, address: Addr) -> Bool {
  any record in held_by(@nodes, name) { record.data == :address(address) }
}

pub spec fn Zone.has_address(self, name: Name) -> Bool {
  any record in held_by(@nodes, name) { record.data is :address(_) }
}

pub fn Zone.add(edit self, owner: Name, take record: Record) {
  claim @records_at(owner) == (old self).records_at(owner) + [record]
  claim every other: Name {
    other == owner or @records_at(other) == (old self).records_at(other)
  }

  if record.data is :redirect(_) { @redirecting.add(owner) }
  insert(edit @nodes, edit @parents, owner, record)
}

fn insert(
  edit nodes: Map<Name, List<Record>>,
  edit parents: NameTree,
  owner: Name,
  take record: Record,
) {
  // A new tree has the root, which only exists once there's a record.
  proved require every name: Name {
    name.labels.size == 0 or (nodes.has(name) or parents.has(name)) == exists_in(nodes, name)
  }

  claim keeps_what_exists(nodes, parents)
  claim every name: Name { nodes.has(name) == ((old nodes).has(name) or name == owner) }
  claim held_by(nodes, owner) == held_by(old nodes, owner) + [record]
  claim every other: Name {
    other == owner or held_by(nodes, other) == held_by(old nodes, other)
  }

  if owner.parent() is some(parent) { _ = parents.add(parent) }
  nodes.get_or_insert(owner, []).push(record)
}
