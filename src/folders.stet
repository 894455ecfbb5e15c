// The files in a catalog's folder: their names, how they're opened, and what's cleared away.
// Whoever calls these holds the folder's lock (see store.stet).
import file_details
import io { Folder }
import ./heads { Head, decode_head, encode_head }
import ./pages { Damaged }

pub data NoCatalog {}

const head_name = "catalog.head"

pub fn pages_name(generation: Int) -> Text { "catalog-{generation}.pages" }

spec fn is_pages_name(name: Str, generation: Int) -> Bool {
  any pages_name(number) returned made { number == generation and made == name }
}

// A compaction can leave a pages file on either side of the present one.
pub spec fn is_leftover(head: Head, name: Str) -> Bool {
  is_pages_name(name, head.generation - 1) or is_pages_name(name, head.generation + 1)
}

pub spec fn is_present_pages(head: Head, name: Str) -> Bool { is_pages_name(name, head.generation) }

// Without a head, there's no telling which number the pages file has.
fn may_hold_pages(entry: io.Entry) -> Bool {
  entry.name.trim_prefix("catalog-").trim_suffix(".pages").to_int() is some(generation)
    and entry.name == pages_name(generation)
    and entry.stat.kind is not :folder
    and entry.stat.size > 0
}

pub fn read_head(folder: Folder) -> Head {
  saved = folder.read(head_name) catch io.Error { reason: :missing, .. } {
    // An `init` that was cut off leaves only an empty pages file.
    if folder.list().any(may_hold_pages) { fail Damaged { what: "the head file is missing" } }

    fail NoCatalog {}
  }

  decode_head(saved) else fail Damaged { what: "the head file can't be read" }
}

pub fn save_head(folder: Folder, head: Head) {
  claim before Folder.save(_, _, saved, _, durable) { durable and encode_head(head) returned saved }

  folder.save(head_name, encode_head(head))
}

// Writes the files of a catalog that has no facts.
pub fn create_empty(folder: Folder) {
  head = Head {}
  folder.save(pages_name(head.generation), [])
  save_head(folder, head)
}

// Returns the name of the head's pages file, which has to be there.
fn find_pages(folder: Folder, head: Head) -> Text {
  name = pages_name(head.generation)
  if not folder.exists(name) { fail Damaged { what: "{name} is missing" } }
  name
}

pub fn open_pages_to_read(folder: Folder, head: Head) -> io.File {
  folder.open(find_pages(folder, head))
}

pub fn open_pages_to_write(folder: Folder, head: Head) -> io.File {
  folder.open_to_write(find_pages(folder, head), create: false)
}

// Whether the file has another name too, as it does after `cp -al`.
pub fn is_hard_linked(file: io.File) -> Bool { file_details.metadata_of(file).links > 1 }

// Makes the empty pages file that comes after this head's, with the same permissions.
pub fn create_next_pages(folder: Folder, head: Head) -> io.File {
  file = folder.create_new(pages_name(head.generation + 1), replacing: pages_name(head.generation))
  folder.sync()

  // The last compaction may have been killed before it removed its old file, whose name is about to
  // stop being reserved. That sync has made its head durable.
  remove_old_pages(folder, head)
  file
}

// Removes the pages file that came before this head's. The head has to be durable.
pub fn remove_old_pages(folder: Folder, head: Head) {
  name = pages_name(head.generation - 1)
  if folder.exists(name) { folder.remove(name) }  // Most changes are spared the removal's sync.
}

// Takes back the space of a compaction or a change that never finished. `file` is the head's pages
// file.
pub fn discard_unfinished(folder: Folder, head: Head, file: io.File) {
  // The removal comes first, since some disks need room even to shorten a file.
  folder.remove(pages_name(head.generation + 1), durable: false)

  // A hard-linked file's end may be another catalog's.
  if file.size() > head.pages_size and not is_hard_linked(file) { file.resize(head.pages_size) }
}

// Gives back the space that this run took before it failed. If that fails too, the first failure is
// the one to report, and the next change tries again.
pub fn clean_up_after_failure(folder: Folder) {
  {
    head = read_head(folder)
    discard_unfinished(folder, head, open_pages_to_write(folder, head))
  } catch _ {}
}
