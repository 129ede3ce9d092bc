// A list of records, in a private folder that one worker uses at a time. A kill or a power cut can
// lose only the record that was being added, and any other loss is noticed.
//
// It's one file: a title, a mark that says how much of the file is synced, and the records. Each
// record follows its size and a checksum, which also covers those before it. So a record of an
// older file, which a power cut may bring to light, can't pass for one of this file.
import file_details
import io
import xxh
import ./refusal { Refusal }

const file_name = "moves.state"
const draft_name = "moves.state.new"
const title = "moves state 1\n"
const mark_size = 16
const record_head_size = 16

// A killed worker keeps its lock until the system has freed its memory.
const time_to_let_go = 1s

pub type Journal {
  path: Path,
  folder: io.Folder,
  lock: io.Lock,
  // These describe the file since `start_over`.
  pub readonly first_size: Size = 0,
  pub readonly size: Size = 0,
  checksum: u64 = 0,
}

pub fn is_missing(path: Path) -> Bool { io.stat(path) is none }

// Makes the folder if it's missing, and holds it until the journal is dropped.
pub fn Journal.open(path: Path) -> Journal {
  match io.stat(path)?.kind {
    none => io.make_private_folders(path)
    some(:folder) => {}
    some(_) => fail Refusal.not_a_folder
  }

  folder = io.Folder.open_to_edit(path)
  lock = folder.lock(time_to_let_go) catch io.Error { reason: :busy, .. } { fail Refusal.in_use }
  Journal { path, folder, lock }
}

// Returns no records if the folder is new. It changes nothing.
pub fn Journal.read(self) -> List<List<u8>> {
  names = @folder.list_names()
  if names.has(file_name) {
    return records_in(@folder.read(file_name)) else fail Refusal.damaged
  }

  if names.any(name => name != draft_name) { fail Refusal.not_ours }
  []
}

// Replaces all the records with this one, and leaves no copy of them in the folder.
pub fn Journal.start_over(edit self, record: [u8]) {
  if @size == 0 { @make_private() }
  checksum = xxh.xxh64(record)
  size = title.size + mark_size + record_head_size + record.size
  @folder.remove(draft_name, durable: false)
  draft = @folder.create_new(draft_name, replacing: none, mode: 0o600)
  draft.add(concat([title, mark(size), record_head(record, checksum)]))
  draft.add(record)
  draft.sync()
  @folder.rename(draft_name, file_name)
  (@first_size, @size, @checksum) = (size, size, checksum)
}

// This waits until the folder is known to be a worker's.
fn Journal.make_private(self) {
  // Only its owner can change its mode, but the file is private in any case.
  file_details.set_metadata(@folder, mode: 0o700) catch io.Error { reason: :denied, .. } {}

  // This syncs its name, whoever made it, and refuses one that another user may have planted.
  io.make_private_folders(@path)
}

// A run has to start over first, since what it read may never have been synced.
pub fn Journal.add(edit self, record: [u8]) {
  require @size > 0

  // It's opened each time, so that nothing counts as saved in a file that has been removed.
  file = @folder.open_to_write(file_name, create: false)
  checksum = xxh.xxh64(record, @checksum)
  file.write_at(@size, concat([record_head(record, checksum), record]))
  file.sync()
  (@size, @checksum) = (@size + record_head_size + record.size, checksum)

  // This needs no sync of its own, since the old mark is still true.
  file.write_at(title.size, mark(@size))
}

fn mark(synced_size: Size) -> List<u8> {
  number = u64(synced_size).le_bytes()
  concat([number, xxh.xxh64(number).le_bytes()])
}

fn record_head(record: [u8], checksum: u64) -> List<u8> {
  concat([u64(record.size).le_bytes(), checksum.le_bytes()])
}

// Returns none if the file is damaged.
fn records_in(file: [u8]) -> List<List<u8>>? {
  if not file.starts_with(title) { return none }
  var records = List<List<u8>>(), end = title.size + mark_size, checksum: u64 = 0
  while record_at(file, end) is some(record) {
    checksum = xxh.xxh64(record, checksum)
    if file.le64(end + 8) != checksum { break }
    records.push(record)
    end += record_head_size + record.size
  }

  // A mark is only rewritten once a second record is synced, and that write may stop partway.
  is_whole = if synced_size(file) is some(size) { size <= end } else { records.size >= 2 }
  if is_whole and not records.is_empty() { records } else { none }
}

fn record_at(file: [u8], at: Size) -> [u8]? {
  start = at + record_head_size
  file.slice(start, start + try Size.of(try file.le64(at)))
}

fn synced_size(file: [u8]) -> Size? {
  size = try Size.of(try file.le64(title.size))
  if file[title.size..].starts_with(mark(size)) { size } else { none }
}
