import io
import system { FakeDisk }
import ./pages { Damaged }

with Fs, Disk, FileInfo, FileControl = FakeDisk.new()

type Number = Int where 0 <= it < 64
data Step { action: Action, from: Number, count: Number, stride: Number }

// Keys this long make a tree of four levels from a few dozen of them. Some overfill a page.
fn long_key(number: Int) -> Key {
  [u8(number / 8), u8(number % 8)] + List.filled(if number % 13 == 0 { 5000 } else { 900 }, u8(7))
}

fn Tree.keys(self, edit pages: Pages, prefix: [u8]) -> List<Key> {
  var keys = List<Key>()
  @scan(edit pages, prefix, key => keys.push(key))
  keys
}

test "a tree behaves as a sorted set" (steps: [Step; 5]) {
  var pages = Pages(io.open_to_write("pages"), 0), tree = Tree {}, is_held = [false; 64]
  for step in steps {
    var keys = List<Key>()
    for number in step.from..min(step.from + step.count, 64) {
      if number % (step.stride % 3 + 1) != 0 { continue }
      keys.push(long_key(number))
      is_held[number] = step.action is :add
    }

    tree = tree.changed(edit pages, step.action, keys)
    tree.verify(pages)
    expected = List.filled_by(64, n => n).filter(n => is_held[n]).map(long_key)
    expect tree.size() == expected.size
    for at, key in expected { expect tree.key_at(edit pages, at) == key }
    probe = long_key(step.from)
    for prefix in [probe[..0], probe[..1], probe[..2], probe[..]] {
      matching = expected.filter(key => key.starts_with(prefix))
      expect tree.keys(edit pages, prefix) == matching
      expect tree.count(edit pages, prefix) == matching.size
    }
  }
}

test "a change leaves the old tree readable, and one that changes nothing writes nothing" {
  var pages = Pages(io.open_to_write("pages"), 0)
  keys = List.filled_by(64, long_key)
  full = Tree {}.changed(edit pages, :add, keys)
  size = pages.size()
  expect full.changed(edit pages, :add, keys[10..30]) == full and pages.size() == size
  expect full.changed(edit pages, :remove, keys) == Tree {}
  expect full.keys(edit pages, []) == keys
}

test "a copy has the same keys" {
  var from = Pages(io.open_to_write("from"), 0), to = Pages(io.open_to_write("to"), 0)
  count = each(0, 1, copy_batch_keys, copy_batch_keys + 1, copy_batch_keys * 5 / 2)
  keys = List.filled_by(count, number => copy u32(number).be_bytes()[..])
  copied = Tree {}.changed(edit from, :add, keys).copied(from, edit to)
  copied.verify(to)
  expect copied.keys(edit to, []) == keys and copied.bytes() == to.size()
}

test "verify notices keys that are out of order, and a wrong count" {
  var pages = Pages(io.open_to_write("pages"), 0)
  unsorted = pages.add_leaf([[2], [1]])
  expect Tree { root: unsorted }.verify(pages) fails Damaged { .. }
  miscounted = Link { ..pages.add_leaf([[1], [2]]), key_count: 3 }
  expect Tree { root: miscounted }.verify(pages) fails Damaged { .. }
}
