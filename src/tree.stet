// A sorted set of keys, as a copy-on-write B+ tree. A change writes new pages and gives a new tree,
// and the old tree can still be read.
part proofs/tree

import ./contents { Contents }
import ./pages { Key, Link, Pages }

pub data Tree { root: Link? = none }
pub type Action = add | remove

const page_bytes = 4096
const link_overhead_bytes = 20
const copy_batch_keys = 10_000

pub fn Tree.size(self) -> Size { @root?.key_count else 0 }
pub fn Tree.bytes(self) -> Size { @root?.tree_bytes else 0 }

pub spec fn Tree.keys_on(self, disk: Contents) -> [Key] {
  if @root is some(root) { disk.below(root) } else { [] }
}

pub spec fn Tree.is_accurate(self, disk: Contents) -> Bool {
  if @root is some(root) { disk.is_accurate(root) } else { true }
}

// The tree's links are accurate and its keys rise, so a search takes the right path to each key.
pub spec fn Tree.is_sound(self, disk: Contents) -> Bool {
  @is_accurate(disk) and is_rising(@keys_on(disk))
}

pub spec fn is_rising(keys: [Key]) -> Bool {
  every later in 0..keys.size {
    every at in 0..later { keys[at] < keys[later] }
  }
}

// `after` is `before` with `keys` added or removed, and with no other difference.
pub spec fn is_changed(after: [Key], before: [Key], action: Action, keys: [Key]) -> Bool {
  (every key in keys { after.has(key) == (action is :add) })
    and (every key in before { keys.has(key) or after.has(key) })
    and (every key in after { keys.has(key) or before.has(key) })
}

// Whether a key sorts before the end of the keys that have this prefix.
fn is_up_to(key: [u8], prefix: [u8]) -> Bool { key.first_items(prefix.size) <= prefix }

// Visits the keys that have this prefix, in rising order.
pub fn Tree.scan<E>(self, edit pages: Pages, prefix: [u8], visit: fn([u8]) fails E) {
  if @root is some(root) { scan_below(edit pages, root, prefix, visit) }
}

fn scan_below<E>(edit pages: Pages, link: Link, prefix: [u8], visit: fn([u8]) fails E) {
  page = pages.get(link)
  match page.value {
    :leaf(keys) => for key in keys[keys.partition_point(each => each[..] < prefix)..] {
      if not key.starts_with(prefix) { break }
      visit(key)
    }
    :branch(children) => {
      first = children[1..].partition_point(child => child.first_key[..] <= prefix)
      for child in children[first..] {
        if not is_up_to(child.first_key, prefix) { break }
        scan_below(edit pages, child, prefix, visit)
      }
    }
  }
}

// Counts the keys that have this prefix. It reads two paths from the root, however many there are.
pub fn Tree.count(self, edit pages: Pages, prefix: [u8]) -> Int {
  root = @root else return 0
  end = count_leading(edit pages, root, key => is_up_to(key, prefix))
  end - @position_of(edit pages, prefix)
}

// Counts the keys that come before those with this prefix.
pub fn Tree.position_of(self, edit pages: Pages, prefix: [u8]) -> Int {
  root = @root else return 0
  count_leading(edit pages, root, key => key < prefix)
}

pub fn Tree.key_at(self, edit pages: Pages, position: Int) -> Key {
  require 0 <= position < @size()

  key_below(edit pages, @root else panic("a tree with keys has a root"), position)
}

fn key_below(edit pages: Pages, link: Link, position: Int) -> Key {
  page = pages.get(link)
  match page.value {
    :leaf(keys) => keys[position]
    :branch(children) => {
      var at = 0, skipped = 0
      while skipped + children[at].key_count <= position {
        skipped += children[at].key_count
        at += 1
      }

      key_below(edit pages, children[at], position - skipped)
    }
  }
}

fn count_leading(edit pages: Pages, link: Link, is_leading: fn([u8]) -> Bool) -> Int {
  page = pages.get(link)
  match page.value {
    :leaf(keys) => keys.partition_point(key => is_leading(key))
    :branch(children) => {
      last = children[1..].partition_point(child => is_leading(child.first_key))
      skipped = children[..last].sum(child => child.key_count)
      skipped + count_leading(edit pages, children[last], is_leading)
    }
  }
}

// Adds or removes `keys`, which are in rising order. It writes only the pages that change.
pub fn Tree.changed(self, edit pages: Pages, action: Action, keys: [Key]) -> Tree {
  proved require is_rising(keys)

  // The whole tree gains or loses the given keys, and no others.
  claim every disk: Contents {
    if succeeds and disk.fits_every_page() and @is_sound(disk) {
      result.is_sound(disk) and is_changed(result.keys_on(disk), @keys_on(disk), action, keys)
    }
  }

  level = match (@root, action) {
    (some(root), _) => change_below(edit pages, root, action, keys)
    (none, :add) => write_leaves(edit pages, keys)
    (none, :remove) => []
  }

  tree_over(edit pages, level)
}

// `after` can take the place of the links `before`, once these keys have been added or removed.
spec fn can_replace(
  disk: Contents,
  after: [Link],
  before: [Link],
  action: Action,
  keys: [Key],
) -> Bool {
  are_sound(disk, after) and is_changed(disk.below_all(after), disk.below_all(before), action, keys)
}

spec fn are_sound(disk: Contents, links: [Link]) -> Bool {
  disk.are_accurate(links) and is_rising(disk.below_all(links))
}

// Returns the pages that take this one's place. A page that removals empty is dropped, and one that
// they only thin out stays until the tree is copied.
fn change_below(edit pages: Pages, link: Link, action: Action, keys: [Key]) -> List<Link> {
  proved require is_rising(keys)
  claim every disk: Contents {
    if succeeds and disk.fits_every_page() and are_sound(disk, [link]) {
      can_replace(disk, result, [link], action, keys)
    }
  }

  if keys.is_empty() { return [copy link] }

  match pages.load(link) {
    :leaf(held) => {
      changed = changed_keys(held, action, keys)
      if changed == held { [copy link] } else { write_leaves(edit pages, changed) }
    }
    :branch(children) => {
      changed = change_children(edit pages, children, action, keys)
      if changed == children { [copy link] } else { write_branches(edit pages, changed) }
    }
  }
}

// Each child gets the keys that come before the next child's first key.
fn change_children(edit pages: Pages, children: [Link], action: Action, keys: [Key]) -> List<Link> {
  proved require is_rising(keys)
  claim every disk: Contents {
    if succeeds and disk.fits_every_page() and are_sound(disk, children) and children.size > 0 {
      can_replace(disk, result, children, action, keys)
    }
  }

  var changed = List<Link>(), start: Size = 0
  for at, child in children {
    invariant every disk: Contents {
      if disk.fits_every_page() and are_sound(disk, children) {
        is_boundary(children, at, keys, start)
          and can_replace(disk, changed, children[..at], action, keys[..start])
      }
    }

    end = if children.get(at + 1) is some(next) {
      start + keys[start..].partition_point(key => key < next.first_key)
    } else {
      keys.size
    }

    prove if children.get(at + 1) is some(next) {
      (every key in keys[start..end] { key < next.first_key })
        and every key in keys[end..] { key >= next.first_key }
    }

    replacements = change_below(edit pages, child, action, keys[start..end])
    prove every disk: Contents {
      if disk.fits_every_page() and are_sound(disk, children) {
        is_boundary(children, at + 1, keys, end)
          and can_replace(disk, changed + replacements, children[..at + 1], action, keys[..end])
      }
    } by {
      child_is_in_order(disk, children, at)
      replaces_next_child(disk, children, at, action, keys, start, end, changed, replacements)
    }

    changed.append(replacements)
    start = end
  }

  changed
}

fn changed_keys(held: [Key], action: Action, keys: [Key]) -> List<Key> {
  // A leaf gains or loses the given keys, and no others.
  claim if action is :add {
    every key: Key { result.has(key) == (held.has(key) or keys.has(key)) }
  }

  claim if action is :remove and keys.is_sorted() {
    every key: Key { result.has(key) == (held.has(key) and not keys.has(key)) }
  }

  claim if is_rising(held) { is_rising(result) }

  match action {
    :add => {
      var all = held + keys
      all.sort()
      all.dedup()
      all
    }
    :remove => held.filter(key => keys.get(keys.partition_point(each => each < key)) != key)
  }
}

// Writes the same keys to another file, in full pages.
pub fn Tree.copied(self, from: Pages, edit to: Pages) -> Tree {
  claim every disk: Contents {
    if succeeds and disk.fits_every_page() {
      result.is_accurate(disk) and result.keys_on(disk) == @keys_on(disk)
    }
  }

  var leaves = List<Link>(), batch = List<Key>()
  if @root is some(root) { copy_below(from, root, edit to, edit leaves, edit batch) }
  leaves.append(write_leaves(edit to, batch))
  tree_over(edit to, leaves)
}

// `batch` has the keys that have been read, and aren't in `leaves` yet.
fn copy_below(
  from: Pages,
  link: Link,
  edit to: Pages,
  edit leaves: List<Link>,
  edit batch: List<Key>,
) {
  claim every disk: Contents {
    if succeeds and disk.fits_every_page() and disk.are_accurate(old leaves) {
      disk.are_accurate(leaves)
        and disk.below_all(leaves) + batch
          == disk.below_all(old leaves) + old batch + disk.below(link)
    }
  }

  match take from.load(link) {
    :leaf(keys) => {
      batch.append(keys)
      if batch.size >= copy_batch_keys {
        leaves.append(write_leaves(edit to, batch))
        batch.clear()
      }
    }
    :branch(children) => for at, child in children {
      invariant every disk: Contents {
        if disk.fits_every_page() and disk.are_accurate(old leaves) {
          disk.are_accurate(leaves)
            and disk.below_all(leaves) + batch
              == disk.below_all(old leaves) + old batch + disk.below_all(children[..at])
        }
      }

      copy_below(from, child, edit to, edit leaves, edit batch)
    }
  }
}

fn tree_over(edit pages: Pages, take level: List<Link>) -> Tree {
  claim every disk: Contents {
    if succeeds and disk.fits_every_page() and disk.are_accurate(old level) {
      result.is_accurate(disk) and result.keys_on(disk) == disk.below_all(old level)
    }
  }

  while level.size > 1 {
    invariant every disk: Contents {
      if disk.fits_every_page() and disk.are_accurate(old level) {
        disk.are_accurate(level) and disk.below_all(level) == disk.below_all(old level)
      }
    }

    level = write_branches(edit pages, level)
  }

  Tree { root: level.pop() }
}

fn write_leaves(edit pages: Pages, keys: [Key]) -> List<Link> {
  // However the keys are split, the new leaves have them all, in the same order.
  claim every disk: Contents {
    if succeeds and disk.fits_every_page() {
      disk.are_accurate(result) and disk.below_all(result) == keys
    }
  }

  runs = page_runs(keys, key => key.size)
  var leaves = List<Link>()
  for done, run in runs {
    invariant every disk: Contents {
      if disk.fits_every_page() {
        disk.are_accurate(leaves) and disk.below_all(leaves) == runs[..done].flat_map(each => each)
      }
    }

    leaves.push(pages.add_leaf(run))
  }

  leaves
}

fn write_branches(edit pages: Pages, children: [Link]) -> List<Link> {
  // However the children are split, the new branches have all their keys, in the same order.
  claim every disk: Contents {
    if succeeds and disk.fits_every_page() and disk.are_accurate(children) {
      disk.are_accurate(result) and disk.below_all(result) == disk.below_all(children)
    }
  }

  runs = page_runs(children, child => child.first_key.size + link_overhead_bytes)
  var branches = List<Link>()
  for done, run in runs {
    invariant every disk: Contents {
      if disk.fits_every_page() and disk.are_accurate(runs[..done].flat_map(each => each)) {
        disk.are_accurate(branches)
          and disk.below_all(branches) == disk.below_all(runs[..done].flat_map(each => each))
      }
    }

    branch = pages.add_branch(run)
    spec placed = runs[..done].flat_map(each => each)
    prove every disk: Contents {
      if disk.fits_branch(branch, run) and disk.are_accurate(placed + run) {
        disk.is_accurate(branch) and disk.are_accurate(placed)
      }
    } by {
      children_sum_up(disk, run)
    }

    branches.push(branch)
  }

  branches
}

// Shares items evenly among as few pages as hold them. A page gets at least two items, even if
// they're huge, so that each level of a tree is smaller than the one below it.
fn page_runs<T>(items: [T], bytes_of: fn(T) -> Int) -> List<[T]> {
  claim identical(result.flat_map(run => run), items)
  claim every run in result { run.size >= min(items.size, 2) }

  total = items.sum(bytes_of)
  target = total.ceil_div(total / page_bytes + 1)
  var runs = List<[T]>(), start = 0, filled = 0
  for at, item in items {
    invariant 0 <= start <= at and identical(runs.flat_map(run => run), items[..start])

    filled += bytes_of(item)
    if at == items.size - 1 or (filled >= target and start < at < items.size - 2) {
      runs.push(items[start..at + 1])
      (start, filled) = (at + 1, 0)
    }
  }

  runs
}

// Reads every page, and fails unless the keys rise and each link sums up its pages correctly.
pub fn Tree.verify(self, pages: Pages) {
  var previous: Key? = none
  if @root is some(root) { verify_below(pages, root, edit previous) }
}

fn verify_below(pages: Pages, link: Link, edit previous: Key?) {
  is_summed_up = match pages.load(link) {
    :leaf(keys) => {
      for key in keys {
        if previous is some(earlier) and earlier >= key { fail link.damage("is out of order") }
        previous = key
      }

      keys.first() == link.first_key and keys.size == link.key_count
    }
    :branch(children) => {
      for child in children { verify_below(pages, child, edit previous) }
      children[0].first_key == link.first_key
        and children.sum(child => child.key_count) == link.key_count
    }
  }

  if not is_summed_up { fail link.damage("doesn't hold what its link says") }
}
