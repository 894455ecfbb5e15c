import io
import system { FakeDisk }

with Fs, Disk, FileInfo, FileControl = FakeDisk.new()

const some_keys: List<Key> = [[1, 2, 3], [1, 2, 4], [1, 5]]

fn saved_leaf() -> Link {
  var pages = Pages(io.open_to_write("pages"), 0)
  link = pages.add_leaf(some_keys)
  pages.sync()
  link
}

test "shortened keys are restored" (keys: List<Key>) { expect restore(shorten(keys)) == keys }

test "pages read back before and after they're written" {
  var pages = Pages(io.open_to_write("pages"), 0)
  leaf = pages.add_leaf(some_keys)
  branch = pages.add_branch([leaf])
  expect pages.load(leaf) == :leaf(some_keys)
  expect branch.key_count == 3 and branch.tree_bytes == pages.size()

  pages.sync()
  expect pages.size() == disk_block_bytes
  var reopened = Pages(io.open("pages"), pages.size())
  expect reopened.get(leaf).value == :leaf(some_keys)
  expect reopened.get(branch).value == :branch([leaf])
}

test "a change to any byte of a page is noticed" {
  link = saved_leaf()
  for at in 0..link.size {
    Fs.files["pages"][at] ^= 1
    expect Pages(io.open("pages"), disk_block_bytes).load(link) fails Damaged { .. }
    Fs.files["pages"][at] ^= 1
  }
}

test "a file that's cut short is noticed" {
  _ = saved_leaf()
  Fs.files["pages"].truncate(100)
  expect Pages(io.open("pages"), disk_block_bytes) fails Damaged { .. }
}

test "pages read back on both sides of a buffer that filled up" {
  var pages = Pages(io.open_to_write("pages"), 0)
  keys = List.filled_by(5, n => List.filled(buffer_bytes / 3, u8(n)))
  links = keys.map(key => pages.add_leaf([key]))
  expect 0 < pages.written < pages.size()
  for at, link in links { expect pages.load(link) == :leaf([keys[at]]) }
}
