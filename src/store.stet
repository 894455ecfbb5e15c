// Opens a catalog, and saves changes to it. The three indexes and the ledger of donors share one
// pages file, and a small head file names their roots. A change adds pages, syncs them and then
// replaces the head, so they all change in that one step. Recovery only has to ignore what the head
// doesn't refer to.
//
// A command opens the folder once, and finds each file through that. Its path may come to name
// another catalog at any moment.
import io { Folder }
import ./census { Census }
import ./changes { Change, Counts }
import ./checks
import ./contents { Contents }
import ./facts { Fact, Order }
import ./folders { NoCatalog, read_head, save_head }
import ./gifts { Donor }
import ./heads { Head }
import ./indexes { fact_of }
import ./pages { Pages }
import ./updates

// The catalog as it was when it was opened. Later changes by other runs don't show in it.
pub type Store { head: Head, pages: Pages }

// Old pages are tolerated until they outweigh the live ones by this much.
const spare_bytes = 64 << 10

// Settles which catalog a change is for. It takes no lock, so other runs needn't wait yet.
pub fn open_folder(path: Path) -> Folder {
  Folder.open_to_edit(path) catch io.Error { reason: :missing, .. } { fail NoCatalog {} }
}

// The caller holds the lock.
fn open_to_read(folder: Folder) -> Store {
  head = read_head(folder)
  Store { pages: Pages(folders.open_pages_to_read(folder, head), head.pages_size), head }
}

// Takes the folder back to its last saved head, and opens that to be changed. The caller holds the
// lock.
fn recover(folder: Folder) -> Store {
  head = read_head(folder)
  file = folders.open_pages_to_write(folder, head)
  folders.discard_unfinished(folder, head, file)
  Store { pages: Pages(file, head.pages_size), head }
}

// Makes an empty catalog, unless the folder has one already.
pub fn create(path: Path) {
  folder = Folder.open_or_create(path)
  _lock = folder.lock()
  _ = open_to_read(folder) catch NoCatalog(_) { return folders.create_empty(folder) }
  folder.sync()  // The run that made it may have been killed before it synced.
}

// The lock is only needed while the files are opened, since no page is ever overwritten.
pub fn open(path: Path) -> Store {
  claim Folder.open_to_write never called and Folder.create_new never called
  claim Folder.save never called and Folder.remove never called

  folder = Folder.open_to_read(path) catch io.Error { reason: :missing, .. } { fail NoCatalog {} }
  _lock = folder.lock(shared: true)
  open_to_read(folder)
}

// Makes all of this change or none of it.
pub fn change(folder: Folder, wanted: Change) -> Counts {
  // In the head that's saved, all three indexes have had the same change.
  claim before save_head(_, saved) {
    last read_head returned found and every disk: Contents {
      if disk.fits_every_page() and found.indexes_agree(disk) {
        saved.has_indexed(found, disk, wanted)
      }
    }
  }

  // It also has just the gifts that the change leaves, and just their facts.
  claim before save_head(_, saved) {
    last read_head returned found and every disk: Contents {
      if updates.reads_are_right(disk) and found.is_whole(disk) {
        saved.has_made(found, disk, wanted)
      }
    }
  }

  // The head is replaced after every page is durable, and success means that it was.
  claim before Folder.save(_, _, _, _, _) { last io.File.sync returned _ }
  claim before Folder.save(_, _, _, _, _) {
    after io.File.write_at(_, _, _) returned _ { io.File.sync returned _ }
  }

  claim if succeeds { last Folder.save returned _ }
  claim never uses Folder.save except [save_head]

  // It only starts again if the disk filled up.
  claim before Folder.save(_, _, _, _, _) { Folder.save never called or ran_out_of_room() }
  claim before io.File.write_at(_, _, _) { io.File.sync never called or ran_out_of_room() }

  _lock = folder.lock()
  change_locked(folder, wanted) catch failure {
    folders.clean_up_after_failure(folder)
    fail failure
  }
}

spec fn ran_out_of_room() -> Bool { Store.commit failed io.Error { reason: :full, .. } }

fn change_locked(folder: Folder, wanted: Change) -> Counts {
  var store = recover(folder)
  if folders.is_hard_linked(store.pages.file) { return store.change_own_copy(folder, wanted) }

  counts = store.apply(wanted)
  if store.is_mostly_old_pages() {
    store.commit_compacted_if_it_fits(folder, wanted)
  } else {
    // This is done even if nothing changed, since the run before may have been killed after its
    // head was visible and before it was durable.
    store.commit(folder)
  }

  counts
}

// Pages that were added to a hard-linked file could overwrite another catalog's.
fn Store.change_own_copy(edit self, folder: Folder, wanted: Change) -> Counts {
  @move_to_new_file(folder)
  counts = @apply(wanted)
  @commit(folder)
  counts
}

// `applied` is the change that's being saved. If the disk fills up, it's saved without compacting.
fn Store.commit_compacted_if_it_fits(edit self, folder: Folder, applied: Change) {
  @commit_compacted(folder) catch io.Error { reason: :full, .. } {
    // The head may or may not have been replaced, so start again from the one that's there. That
    // removes the copy unless the head names it, and a change that's made twice does no harm.
    self = recover(folder)
    _ = @apply(applied)
    @commit(folder)
  }
}

fn Store.commit_compacted(edit self, folder: Folder) {
  @move_to_new_file(folder)
  @commit(folder)
}

fn Store.apply(edit self, wanted: Change) -> Counts {
  updates.apply(edit @head, edit @pages, wanted)
}

// Rewrites the catalog without its old pages. Returns its size in bytes before and after.
pub fn compact(folder: Folder) -> (Size, Size) {
  // In the head that's saved, each index has the facts that it had.
  claim before save_head(_, saved) {
    last read_head returned found and every disk: Contents {
      if disk.fits_every_page() and found.indexes_agree(disk) {
        saved.indexes_agree(disk) and saved.follows(found, disk, :add, [])
      }
    }
  }

  // It also has the same gifts.
  claim before save_head(_, saved) {
    last read_head returned found and every disk: Contents {
      if disk.fits_every_page() and found.is_whole(disk) { saved.has_made(found, disk, :add([])) }
    }
  }

  // The head is replaced once, after every page is durable, and success means that it was.
  claim before Folder.save(_, _, _, _, _) { last io.File.sync returned _ }
  claim after io.File.sync(_) returned _ { io.File.write_at never called }
  claim Folder.save.calls.size <= 1
  claim if succeeds { Folder.save returned _ }
  claim never uses Folder.save except [save_head]

  _lock = folder.lock()
  var store = recover(folder)
  size_before = store.pages.size()
  store.commit_compacted(folder) catch failure {
    folders.clean_up_after_failure(folder)
    fail failure
  }

  (size_before, store.pages.size())
}

fn Store.is_mostly_old_pages(self) -> Bool {
  live_bytes = @head.indexes.sum(index => index.bytes()) + @head.ledger.tree.bytes()
  @pages.size() > 2 * live_bytes + spare_bytes
}

fn Store.move_to_new_file(edit self, folder: Folder) {
  claim every disk: Contents {
    if succeeds and disk.fits_every_page() {
      every at, index in @head.indexes {
        index.is_accurate(disk) and index.keys_on(disk) == (old @head).indexes[at].keys_on(disk)
      }
    }
  }

  claim every disk: Contents {
    if succeeds and disk.fits_every_page() {
      @head.ledger.tree.is_accurate(disk)
        and @head.ledger.tree.keys_on(disk) == (old @head).ledger.tree.keys_on(disk)
    }
  }

  var fresh = Pages(folders.create_next_pages(folder, @head), 0)
  @head.generation += 1
  for done, edit index in @head.indexes {
    invariant every disk: Contents {
      if disk.fits_every_page() {
        every at in 0..done {
          @head.indexes[at].is_accurate(disk)
            and @head.indexes[at].keys_on(disk) == (old @head).indexes[at].keys_on(disk)
        }
      }
    }

    index = index.copied(@pages, edit fresh)
  }

  @head.ledger.tree = @head.ledger.tree.copied(@pages, edit fresh)
  @pages = fresh
}

fn Store.commit(edit self, folder: Folder) {
  // The old pages file stays until the new head is durable.
  claim before Folder.remove(_, _, _) { save_head returned _ }

  @pages.sync()
  @head.pages_size = @pages.size()
  save_head(folder, @head)
  folders.remove_old_pages(folder, @head)
}

pub fn Store.size(self) -> Size { @head.index(:spo).size() }
pub fn Store.census(self) -> read Census { @head.census }

// Visits the facts whose keys in this order begin with these terms.
pub fn Store.scan<E>(edit self, order: Order, leading: [Str], visit: fn(Fact) fails E) {
  @head.scan(edit @pages, order, leading, visit)
}

// Visits every fact in this order, with its donors in rising order. It reads no other index.
pub fn Store.scan_donors<E>(edit self, order: Order, visit: fn(Fact, [Donor]) fails E) {
  @head.scan_donors(edit @pages, order, visit)
}

// Counts the facts that `scan` would visit, without reading them.
pub fn Store.count(edit self, order: Order, leading: [Str]) -> Int {
  @head.index(order).count(edit @pages, facts.prefix_of(leading))
}

// Counts the facts that come before those that `scan` would visit.
pub fn Store.position_of(edit self, order: Order, leading: [Str]) -> Int {
  @head.index(order).position_of(edit @pages, facts.prefix_of(leading))
}

pub fn Store.fact_at(edit self, order: Order, position: Int) -> Fact {
  fact_of(order, @head.index(order).key_at(edit @pages, position))
}

pub fn Store.check(edit self) { checks.check(@head, edit @pages) }
