// A set of names that also has every name above them. Each is kept as its last label and its
// parent's number. Kept in full, the 34 names from the root to an IPv6 host would take 595 labels.
part proofs/name_tree

import ./names { Name }
import ./zone { is_under }

// The root is always here, as number 0. The rest are numbered in the order that they were added.
pub type NameTree { pub readonly branches: Branches = Map() }
  claim is_tree(@branches)

// Gives a name's number, from its parent's number and its last label.
pub type Branches = Map<(Int, Text), Int>

pub fn NameTree.new() -> NameTree {
  claim every name: Name { result.has(name) == (name.labels.size == 0) }

  NameTree {}
}

pub spec fn NameTree.has(self, name: Name) -> Bool { number_in(@branches, name.labels) is not none }

pub fn NameTree.number_of(self, name: Name) -> Int? {
  claim result == number_in(@branches, name.labels)

  var number = 0
  for at, label in name.labels {
    invariant number_in(@branches, name.labels[..at]) == number

    number = try @branches.get((number, label))
  }

  number
}

// Returns the name's number.
pub fn NameTree.add(edit self, name: Name) -> Int {
  claim every other: Name {
    @has(other) == ((old self).has(other) or is_under(name, other))
  }

  var number = 0
  for at, label in name.labels {
    invariant is_tree(@branches) and number_in(@branches, name.labels[..at]) == number
    invariant every other: Name {
      (number_in(@branches, other.labels) is not none)
        == (number_in(old @branches, other.labels) is not none
          or (other.labels.size <= at and is_under(name, other)))
    }

    spec before = @branches
    proof is_in_range(before, name.labels[..at])
    unused = @branches.size + 1
    number = @branches.get_or_insert((number, label), unused)

    prove every other: Name {
      number_in(@branches, other.labels)
        == if other.labels == name.labels[..at + 1] {
          some(number)
        } else {
          number_in(before, other.labels)
        }
    } by {
      adds_one_name(before, @branches, name.labels[..at], label, other.labels)
    }
  }

  number
}

spec fn number_in(branches: Branches, labels: [Text]) -> Int? {
  last = labels.last() else return 0
  branches.get((try number_in(branches, labels[..labels.size - 1]), last))
}

// Each number is used once, and comes after its parent's.
spec fn is_tree(branches: Branches) -> Bool {
  every key, number in branches {
    0 <= key.0 < number <= branches.size and every other_key, other in branches {
      if other == number { other_key == key }
    }
  }
}
