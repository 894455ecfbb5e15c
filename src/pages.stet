// A file of B+ tree pages. Pages are only ever added at its end, so a crash can't harm one that a
// finished change refers to.
import bytes { Bytes }
import crc
import io
import lru

pub type Key = List<u8>

// Refers to a page and sums up the tree below it. The checksum is here and not in the page, so that
// a stale or misplaced page is caught as well as a garbled one.
pub data Link {
  at: Size,
  size: Size,
  checksum: u32,
  first_key: Key,
  key_count: Size,
  tree_bytes: Size,
}

pub type Page = leaf(List<Key>) | branch(List<Link>)

// The catalog's files aren't as this program left them.
pub data Damaged { what: Text }

// On disk, a key leaves out the bytes that it shares with the key before it.
data ShortKey { shared: Size, rest: List<u8> }
type StoredPage = leaf(List<ShortKey>) | branch(List<Link>)
StoredPage is Bytes { is_saved = true }

// A disk may tear the whole block that it's writing, so two changes never share a block.
const disk_block_bytes = 4096
const buffer_bytes = 1 << 20
const cache_bytes = 128 << 20
const cached_item_overhead = 48

pub type Pages {
  pub readonly file: io.File,
  written: Size,
  buffer: List<u8> = [],  // Whole pages that follow the written ones.
  cache: lru.Lru<Int, Frozen<Page>>,
}

// Only the file's first `size` bytes count.
pub fn Pages.new(take file: io.File, size: Size) -> Pages {
  if file.size() < size { fail Damaged { what: "the pages file is cut short" } }
  Pages { file, written: size, cache: lru.Lru.new(max_entries: 1 << 20, max_weight: cache_bytes) }
}

pub fn Pages.size(self) -> Size { @written + @buffer.size }

pub fn Pages.get(edit self, link: Link) -> Frozen<Page> {
  if @cache.get(link.at) is some(cached) { return cached }

  page = Frozen.of(@load(link))
  _ = @cache.put(link.at, page, weight: page.value.memory_bytes())
  page
}

// Reads a page without using the cache.
pub fn Pages.load(self, link: Link) -> Page {
  // Nothing is decoded unless it has the checksum that its link expects.
  claim before decode(contents) { crc.crc32c(0, contents) == link.checksum }

  if link.size > @size() - link.at { fail link.damage("is past the end of the file") }

  stored = if link.at >= @written {
    copy @buffer[link.at - @written..][..link.size]
  } else {
    @file.read_exact(link.at, link.size) else fail link.damage("is cut short")
  }

  if crc.crc32c(0, stored) != link.checksum { fail link.damage("has the wrong checksum") }
  decode(stored) else fail link.damage("can't be decoded")
}

pub fn Link.damage(self, problem: Str) -> Damaged {
  Damaged { what: "the page at byte {@at} {problem}" }
}

pub spec fn Link.sums_up(self, keys: [Key]) -> Bool {
  keys.size > 0 and @first_key == keys[0] and @key_count == keys.size
}

pub spec fn Link.sums_up_children(self, children: [Link]) -> Bool {
  children.size > 0
    and @first_key == children[0].first_key
    and @key_count == children.sum(child => child.key_count)
}

pub fn Pages.add_leaf(edit self, keys: [Key]) -> Link {
  require keys.size > 0
  claim if succeeds { result.sums_up(keys) }

  @add(:leaf(shorten(keys)), keys[0], keys.size, 0)
}

pub fn Pages.add_branch(edit self, children: [Link]) -> Link {
  require children.size > 0
  claim if succeeds { result.sums_up_children(children) }

  key_count = children.sum(child => child.key_count)
  bytes_below = children.sum(child => child.tree_bytes)
  @add(:branch(children), children[0].first_key, key_count, bytes_below)
}

fn Pages.add(
  edit self,
  page: StoredPage,
  first_key: Key,
  key_count: Size,
  bytes_below: Size,
) -> Link {
  stored = bytes.encode(page)
  link = Link {
    at: @size(),
    size: stored.size,
    checksum: crc.crc32c(0, stored),
    first_key,
    key_count,
    tree_bytes: bytes_below + stored.size,
  }

  @buffer.extend(stored)
  if @buffer.size >= buffer_bytes { @flush() }
  link
}

fn Pages.flush(edit self) {
  @file.write_at(@written, @buffer)
  @written += @buffer.size
  @buffer.clear()
}

// Makes every page so far durable.
pub fn Pages.sync(edit self) {
  @buffer.grow_by(@size().round_up(disk_block_bytes) - @size(), 0)
  @flush()
  @file.sync()
}

fn Page.memory_bytes(self) -> Int {
  match self {
    :leaf(keys) => keys.sum(key => key.size + cached_item_overhead)
    :branch(children) => children.sum(child => child.first_key.size + 2 * cached_item_overhead)
  }
}

fn decode(stored: [u8]) -> Page? {
  match take try bytes.try_decode<StoredPage>(stored) {
    :leaf(short_keys) => :leaf(try restore(short_keys))
    :branch(children) => if children.is_empty() { none } else { :branch(children) }
  }
}

// A page's bytes decode to what it was made from.
pub proof fn pages_decode(keys: List<Key>, children: List<Link>) {
  claim decode(bytes.encode(StoredPage.leaf(shorten(keys)))) == :leaf(keys)
  claim if children.size > 0 {
    decode(bytes.encode(StoredPage.branch(children))) == :branch(children)
  }
}

fn shared_size(a: [u8], b: [u8]) -> Size {
  claim result <= a.size and result <= b.size and a[..result] == b[..result]

  var size: Size = 0
  while size < a.size and size < b.size and a[size] == b[size] { size += 1 }
  size
}

spec fn is_short_for(short_keys: [ShortKey], keys: [Key]) -> Bool {
  short_keys.size == keys.size and every at, short in short_keys {
    previous: [u8] = if at == 0 { [] } else { keys[at - 1] }
    short.shared <= previous.size and keys[at] == previous[..short.shared] + short.rest
  }
}

fn shorten(keys: [Key]) -> List<ShortKey> {
  claim is_short_for(result, keys)

  var short_keys = List<ShortKey>()
  for at, key in keys {
    shared = if at == 0 { 0 } else { shared_size(keys[at - 1], key) }
    short_keys.push(ShortKey { shared, rest: key[shared..] })
  }

  short_keys
}

fn restore(short_keys: [ShortKey]) -> List<Key>? {
  claim every original: List<Key> {
    if is_short_for(short_keys, original) { result == original }
  }

  var keys = List<Key>()
  for at, short in short_keys {
    invariant every original: List<Key> {
      if is_short_for(short_keys, original) { keys == original[..at] }
    }

    previous: [u8] = if at == 0 { [] } else { keys[at - 1] }
    if short.shared > previous.size { return none }
    keys.push(previous[..short.shared] + short.rest)
  }

  keys
}
