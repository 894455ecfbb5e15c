// Lemmas for the claims in tree.stet.
part of tree

proof fn joins_links(disk: Contents, left: [Link], right: [Link]) {
  claim disk.below_all(left + right) == disk.below_all(left) + disk.below_all(right)
  claim disk.are_accurate(left + right) == (disk.are_accurate(left) and disk.are_accurate(right))
}

proof fn children_sum_up(disk: Contents, children: [Link]) {
  require disk.are_accurate(children)
  claim disk.below_all(children).size == children.sum(child => child.key_count)
  claim if children.size > 0 { disk.below_all(children).first() == children[0].first_key }
}

// The first `start` keys belong to the first `at` children, and the rest belong to the others.
spec fn is_boundary(children: [Link], at: Int, keys: [Key], start: Int) -> Bool {
  0 <= start <= keys.size
    and if at <= 0 {
      start == 0
    } else if at >= children.size {
      start == keys.size
    } else {
      separates(children[at].first_key, keys[..start], keys[start..])
    }
}

spec fn separates(bound: Key, left: [Key], right: [Key]) -> Bool {
  (every key in left { key < bound }) and every key in right { key >= bound }
}

proof fn child_is_in_order(disk: Contents, children: [Link], at: Int) {
  require 0 <= at < children.size and are_sound(disk, children)
  claim are_sound(disk, [children[at]])
  claim separates(children[at].first_key, disk.below_all(children[..at]), disk.below(children[at]))
  claim if at + 1 < children.size { children[at].first_key < children[at + 1].first_key }

  (earlier, child, later) = (children[..at], children[at], children[at + 1..])
  prove children == earlier + [child] + later
  joins_links(disk, earlier, [child])
  children_sum_up(disk, later)
}

// Changes on the two sides of a bound don't disturb each other.
proof fn joins_changes(
  bound: Key,
  action: Action,
  new_left: [Key],
  left: [Key],
  left_keys: [Key],
  new_right: [Key],
  right: [Key],
  right_keys: [Key],
) {
  require separates(bound, left, right) and separates(bound, left_keys, right_keys)
  require is_rising(new_left) and is_changed(new_left, left, action, left_keys)
  require is_rising(new_right) and is_changed(new_right, right, action, right_keys)
  claim is_rising(new_left + new_right)
  claim is_changed(new_left + new_right, left + right, action, left_keys + right_keys)
}

proof fn replaces_next_child(
  disk: Contents,
  children: [Link],
  at: Int,
  action: Action,
  keys: [Key],
  start: Int,
  end: Int,
  changed: [Link],
  replacements: [Link],
) {
  require 0 <= at < children.size and 0 <= start <= end <= keys.size and are_sound(disk, children)
  require is_boundary(children, at, keys, start)
  require can_replace(disk, changed, children[..at], action, keys[..start])
  require can_replace(disk, replacements, [children[at]], action, keys[start..end])
  claim can_replace(disk, changed + replacements, children[..at + 1], action, keys[..end])

  child_is_in_order(disk, children, at)
  if at == 0 {
    prove disk.below_all(changed).first() is none
  } else {
    joins_changes(
      children[at].first_key,
      action,
      disk.below_all(changed),
      disk.below_all(children[..at]),
      keys[..start],
      disk.below_all(replacements),
      disk.below(children[at]),
      keys[start..end],
    )
  }
}
