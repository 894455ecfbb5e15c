// Lemmas for the claims in tree.stet.
part of tree

proof fn joins_links(disk: Contents, left: [Link], right: [Link]) {
  claim disk.below_all(left + right) == disk.below_all(left) + disk.below_all(right)
  claim disk.are_accurate(left + right) == (disk.are_accurate(left) and disk.are_accurate(right))
}

proof fn children_sum_up(disk: Contents, children: [Link]) {
  require disk.are_accurate(children)
  claim disk.below_all(children).size == children.sum(child => child.key_count)
  claim if children.size > 0 { disk.below_all(children).first() == children[0].first_key }
}
