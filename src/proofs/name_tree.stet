// Why a new branch adds just one name: no two names share a number.
part of name_tree

proof fn is_in_range(branches: Branches, labels: [Text]) {
  require is_tree(branches)

  claim if number_in(branches, labels) is some(number) {
    0 <= number <= branches.size and (number == 0) == (labels.size == 0)
  }
}

proof fn is_unshared(branches: Branches, first: [Text], second: [Text]) {
  require is_tree(branches)

  claim if number_in(branches, first) is some(number) and number_in(branches, second) == number {
    first == second
  }

  if first.size > 0 and second.size > 0 {
    is_unshared(branches, first[..first.size - 1], second[..second.size - 1])
  }
}

// `after` has a branch from the name `top` to `label`, and is otherwise the same as `before`.
proof fn adds_one_name(
  before: Branches,
  after: Branches,
  top: [Text],
  label: Text,
  labels: [Text],
) {
  require is_tree(before)
    and number_in(before, top) is some(parent)
    and after.get((parent, label)) == some(before.get((parent, label)) else before.size + 1)
    and every key: (Int, Text) { key == (parent, label) or after.get(key) == before.get(key) }

  claim number_in(after, labels)
    == if labels == top + [label] {
      after.get((number_in(before, top) else 0, label))
    } else {
      number_in(before, labels)
    }

  if labels.size > 0 {
    adds_one_name(before, after, top, label, labels[..labels.size - 1])
    is_unshared(before, top, labels[..labels.size - 1])
  }
}
