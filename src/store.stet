// The folder that callers share.
//
//   done/KEY/             The finished outputs for one key. See shelf.stet.
//   work/NAME/ID/NAME     A draft, which a command is writing.
//   work/NAME/builder     Says which process started that command.
//   work/NAME/workshop    Says which ID's folder that command shares with its calls.
//   work/NAME/keep-folder Says that the user made work/NAME, so it stays even if it's empty.
//   rounds/KEY            The file that callers wait on, and read the outcome from.
//   names/NAME            Locked by whoever is building that name.
//   waits/KEY.ID          Says that a build is waiting in the round for KEY.
//   lock                  Locked briefly, to join a round or end one.
//
// Locks are taken in that order: a round's, a name's, and then the store's.
//
// The user and other programs leave files here too, even in work/NAME. So a listing only gives the
// names that this one made, and nothing else is removed or written to. README.md lists those names.
import codec
import file_details
import io
import system
import ./recipe { Key, is_key }
import ./request { Name }

// The root is absolute, so that the paths in it work from any folder.
pub type Store { pub readonly root: Path }

const sections: List<Text> = ["done", "work", "rounds", "names", "waits"]

pub fn Store.open(folder: Path) -> Store {
  for section in sections { io.make_folders("{folder}/{section}") }
  Store { root: system.any_path(io.real_path(folder)) }
}

// For a store that a path leads into. Nothing is made or checked.
pub fn Store.at(real_path: Path) -> Store { Store { root: real_path } }

// Whether opening `folder` would give this store. It creates nothing.
pub fn Store.is_at(self, folder: Path) -> Bool {
  claim if succeeds and result { io.is_same_file(folder, @root) returned true }

  io.is_same_file(folder, @root) catch io.Error { reason: :not_folder | :denied | :invalid, .. } {
    false
  }
}

// The store while its lock is held, which is the only way to reach the rounds and the waits.
pub type LockedStore { root: Path, lock: io.File }

pub fn Store.lock(self) -> LockedStore {
  claim if succeeds { is_locked_alone(result.lock) }

  LockedStore { root: @root, lock: lock_file("{@root}/lock") }
}

pub fn Store.lock_name(self, name: Name) -> io.File {
  claim if succeeds {
    is_locked_alone(result) and result.name == @name_file(name).display()
  }

  lock_file(@name_file(name))
}

pub fn Store.is_name_locked(self, name: Name) -> Bool {
  file = io.open(@name_file(name)) catch io.Error { reason: :missing, .. } { return false }
  is_locked(file)
}

fn Store.name_file(self, name: Name) -> Path { "{@root}/names/{name}" }

// The build of one name, in one store.
pub data Build { store: Store, name: Text }

// Returns the build whose lock is the file at `real_path`, if that's a name's lock in any store.
pub fn build_locked_by(real_path: Str) -> Build? {
  (folder, name) = real_path.cut_last('/')
  if not folder.ends_with("/names") { return none }

  root = system.any_path(io.real_path(system.any_path("{folder}/..")))
  if not is_store(root) { return none }
  Build { store: Store { root }, name: try name }
}

pub fn is_store(folder: Path) -> Bool {
  sections.all(section => io.stat_no_follow("{folder}/{section}") is not none)
}

// An exclusive lock on `file` was granted.
pub spec fn is_locked_alone(file: io.File) -> Bool {
  any io.File.lock(locked, _, is_shared) returned _ {
    locked.handle == file.handle and not is_shared
  }
}

// The lock lasts until the file is closed.
fn lock_file(path: Path) -> io.File {
  file = io.open_to_write(path, durable: false)
  wait_for_lock(file)
  file
}

// Waits for as long as it takes. It goes an hour at a time, because a wait with no limit tells the
// user after 10 s to end the other run, and a build may rightly take much longer.
pub fn wait_for_lock(file: io.File) {
  claim if succeeds {
    last io.File.lock(_, _, false) returned _ and is_locked_alone(file)
  }

  loop {
    file.lock(wait: 1h) catch io.Error { reason: :busy, .. } { continue }
    return
  }
}

pub fn is_locked(file: io.File) -> Bool {
  claim if succeeds { result == (io.File.lock failed _) }

  file.lock(wait: 0s, shared: true) catch io.Error { reason: :busy, .. } { return true }
  false
}

pub fn LockedStore.round_file(self, key: Key) -> Path { "{@root}/rounds/{key}" }

pub fn LockedStore.new_wait_file(self, key: Key) -> Path { "{@root}/waits/{key}.{unique_id()}" }

pub fn LockedStore.wait_files(self, of_key: Key? = none) -> List<Path> {
  var paths = List<Path>()
  for name in io.list_names("{@root}/waits") {
    key = key_of_wait(name) else continue
    if of_key is none or key == of_key { paths.push("{@root}/waits/{name}") }
  }

  paths
}

fn key_of_wait(file_name: Str) -> Key? {
  (key, some(id)) = file_name.cut('.') else return none
  if is_key(key) and is_id(id) { key } else { none }
}

// Returns a path for a command to write to. It has never been used, so a process that survives from
// an earlier build can't write there.
pub fn Store.new_draft(self, name: Name) -> Path { "{@new_work_folder(name)}/{name}" }

fn Store.drafts_folder(self, name: Str) -> Path { "{@root}/work/{name}" }

pub fn Store.work_folder(self, name: Str, id: Str) -> Path { "{@drafts_folder(name)}/{id}" }

// Returns none of them if `real_path` is anywhere else.
pub fn Store.names_below_work(self, real_path: Str) -> List<Text> {
  below = real_path.strip_prefix("{@root.display().trim_suffix("/")}/work/") else return []
  below.split('/').map(name => "{name}")
}

// It's discarded with the drafts.
pub fn Store.new_work_folder(self, name: Name) -> Path {
  folder = @work_folder(name, unique_id())
  io.make_folders(folder, durable: false)
  folder
}

// Replaces a draft that has hard links with a copy, which a write to another name can't change.
pub fn Store.detach(self, draft: Path, name: Name) {
  found = file_details.metadata(draft, follow: false) else return
  if found.kind is not :file or found.links <= 1 { return }

  spare = @new_draft(name)
  file_details.copy_with_times(draft, spare, durable: false)
  file_details.chmod(spare, found.mode)
  io.rename(spare, draft, durable: false)
}

// The small files in work/NAME. They're removed in this order.
pub table Note | file_name: Str {
  builder      | "builder"
  workshop     | "workshop"
  keep_folder  | "keep-folder"
}

// A note is no longer than an ID. It has only that or some numbers in it, or the zeros that a power
// cut may leave.
const note_bytes = ascii_set("0123456789abcdef \u{0}")

fn Store.note_file(self, name: Str, note: Note) -> Path {
  "{@drafts_folder(name)}/{note.file_name}"
}

pub fn Store.write_note(self, name: Name, note: Note, text: Str) {
  io.create_new(@note_file(name, note), replacing: none).add(text)
}

// Returns none if it's missing, or if what has its name can't be a note.
pub fn Store.read_note(self, name: Str, note: Note) -> Text? {
  path = @note_file(name, note)
  found = try io.stat_no_follow(path)
  if found.kind is not :file or found.size > 2 * id_bytes { return none }

  saved = io.read(path) catch io.Error { reason: :missing, .. } { return none }
  if saved.all(byte => note_bytes.has(byte)) { saved.into_text() } else { none }
}

// Something that this program didn't make has a name that a build needs.
pub data InTheWay { path: Text }

pub InTheWay is Shown {
  fn text(self) -> Text {
    "\"{@path}\" is in the way, so move it, or set BUILD_ONCE_DIR to another folder"
  }
}

// Gets ready for a build. The drafts have been discarded, so whatever is left is the user's.
pub fn Store.make_room(self, name: Name) {
  // Not even a link will do, since a scratch folder is known by its real path.
  folders: List<Path> = ["{@root}/work", @drafts_folder(name)]
  for folder in folders {
    found = io.stat_no_follow(folder) else return
    if found.kind is not :folder { fail InTheWay { path: folder.display() } }
  }

  for note in Note.all {
    path = @note_file(name, note)
    if io.stat_no_follow(path) is not none { fail InTheWay { path: path.display() } }
  }

  @write_note(name, :keep_folder, "")
}

// A builder makes its name's lock before its folder.
pub fn Store.names_with_drafts(self) -> List<Name> {
  io.list("{@root}/work").filter_map(entry => {
    name = try Name.of(entry.name)
    is_ours = entry.stat.kind is :folder and io.stat_no_follow(@name_file(name))?.kind == :file
    if is_ours { name } else { none }
  })
}

// A draft that can't be removed only wastes space, which is no reason to fail a build.
pub fn Store.discard_drafts(self, name: Name) {
  // The only trees that it removes are folders with one of this program's IDs.
  claim before remove_by_force(top) {
    any is_id(id) returned true { identical(top, @work_folder(name, id)) }
  }

  // The only other files that it removes were found to be notes.
  claim never uses files except [files.read, remove_by_force, io.remove, io.remove_folder_if_empty]
  claim before io.remove(path, _) {
    any Store.read_note(_, _, note) returned some(_) { identical(path, @note_file(name, note)) }
  }

  {
    folder = @drafts_folder(name)
    if io.stat_no_follow(folder)?.kind != :folder { return }

    ids = io.list(folder).filter(entry => entry.stat.kind is :folder and is_id(entry.name))
    notes = Note.all.filter(note => @read_note(name, note) is not none)
    for entry in ids {
      remove_by_force(@work_folder(name, entry.name)) catch e { warn_of_draft(e) }
    }

    for note in notes { io.remove(@note_file(name, note), durable: false) }

    was_made_for_drafts = ids.size + notes.size > 0 and not notes.has(:keep_folder)
    if was_made_for_drafts { _ = io.remove_folder_if_empty(folder, durable: false) }
  } catch e {
    warn_of_draft(e)
  }
}

fn warn_of_draft(error: io.Error) { Log.line("build-once: can't remove a draft: {error}") }

// A command may leave folders that are read-only, as when it unpacks an archive.
fn remove_by_force(top: Path) {
  io.remove_tree(top, durable: false) catch io.Error { reason: :denied, .. } {
    var folders: List<Path> = [top]
    while folders.pop() is some(folder) {
      file_details.chmod(folder, 0o700)
      for entry in io.list(folder) {
        if entry.stat.kind is :folder { folders.push("{folder}/{entry.name}") }
      }
    }

    io.remove_tree(top, durable: false)
  }
}

pub const id_bytes = 16

pub fn unique_id() -> Text { codec.hex(Random.bytes(id_bytes)) }

pub fn is_id(text: Str) -> Bool { codec.from_hex(text)?.size == id_bytes }
