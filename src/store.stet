// The folder that callers share.
//
//   done/KEY/             The finished outputs for one key. See shelf.stet.
//   work/NAME/            All that a build of that name has while it runs. See work.stet.
//   rounds/KEY            The file that callers wait on, and read the outcome from.
//   names/NAME            Locked by whoever is building that name.
//   waits/KEY.ID          Says that a build is waiting in the round for KEY.
//   lock                  Locked briefly, to join a round or end one.
//
// Locks are taken in that order: a round's, a name's, and then the store's.
//
// The user and other programs leave files here too, even in work/NAME. So a listing only gives the
// names that this one made, and nothing else is removed or written to. README.md lists those names.
import codec
import io
import system
import ./recipe { Key, is_key }
import ./request { Name }

// The root is absolute, so that the paths in it work from any folder.
pub type Store { pub readonly root: Path }

const sections: List<Text> = ["done", "work", "rounds", "names", "waits"]

pub fn Store.open(folder: Path) -> Store {
  for section in sections { io.make_folders("{folder}/{section}") }
  Store { root: system.any_path(io.real_path(folder)) }
}

// For a store that a path leads into. Nothing is made or checked.
pub fn Store.at(real_path: Path) -> Store { Store { root: real_path } }

// Whether opening `folder` would give this store. It creates nothing.
pub fn Store.is_at(self, folder: Path) -> Bool {
  claim if succeeds and result { io.is_same_file(folder, @root) returned true }

  io.is_same_file(folder, @root) catch io.Error { reason: :not_folder | :denied | :invalid, .. } {
    false
  }
}

// The store while its lock is held, which is the only way to reach the rounds and the waits.
pub type LockedStore { root: Path, lock: io.File }

pub fn Store.lock(self) -> LockedStore {
  claim if succeeds { is_locked_alone(result.lock) }

  LockedStore { root: @root, lock: lock_file("{@root}/lock") }
}

pub fn Store.lock_name(self, name: Name) -> io.File {
  claim if succeeds {
    is_locked_alone(result) and result.name == @name_file(name).display()
  }

  lock_file(@name_file(name))
}

pub fn Store.is_name_locked(self, name: Name) -> Bool {
  file = io.open(@name_file(name)) catch io.Error { reason: :missing, .. } { return false }
  is_locked(file)
}

pub fn Store.name_file(self, name: Name) -> Path { "{@root}/names/{name}" }

// The build of one name, in one store.
pub data Build { store: Store, name: Text }

// Returns the build whose lock is the file at `real_path`, if that's a name's lock in any store.
pub fn build_locked_by(real_path: Str) -> Build? {
  (folder, name) = real_path.cut_last('/')
  if not folder.ends_with("/names") { return none }

  root = system.any_path(io.real_path(system.any_path("{folder}/..")))
  if not is_store(root) { return none }
  Build { store: Store { root }, name: try name }
}

pub fn is_store(folder: Path) -> Bool {
  sections.all(section => io.stat_no_follow("{folder}/{section}") is not none)
}

// An exclusive lock on `file` was granted.
pub spec fn is_locked_alone(file: io.File) -> Bool {
  any io.File.lock(locked, _, is_shared) returned _ {
    locked.handle == file.handle and not is_shared
  }
}

// The lock lasts until the file is closed.
fn lock_file(path: Path) -> io.File {
  file = io.open_to_write(path, durable: false)
  wait_for_lock(file)
  file
}

// Waits for as long as it takes. It goes an hour at a time, because a wait with no limit tells the
// user after 10 s to end the other run, and a build may rightly take much longer.
pub fn wait_for_lock(file: io.File) {
  claim if succeeds {
    last io.File.lock(_, _, false) returned _ and is_locked_alone(file)
  }

  loop {
    file.lock(wait: 1h) catch io.Error { reason: :busy, .. } { continue }
    return
  }
}

pub fn is_locked(file: io.File) -> Bool {
  claim if succeeds { result == (io.File.lock failed _) }

  file.lock(wait: 0s, shared: true) catch io.Error { reason: :busy, .. } { return true }
  false
}

pub fn LockedStore.round_file(self, key: Key) -> Path { "{@root}/rounds/{key}" }

pub fn LockedStore.new_wait_file(self, key: Key) -> Path { "{@root}/waits/{key}.{unique_id()}" }

pub fn LockedStore.wait_files(self, of_key: Key? = none) -> List<Path> {
  var paths = List<Path>()
  for name in io.list_names("{@root}/waits") {
    key = key_of_wait(name) else continue
    if of_key is none or key == of_key { paths.push("{@root}/waits/{name}") }
  }

  paths
}

fn key_of_wait(file_name: Str) -> Key? {
  (key, some(id)) = file_name.cut('.') else return none
  if is_key(key) and is_id(id) { key } else { none }
}

pub const id_bytes = 16

pub fn unique_id() -> Text { codec.hex(Random.bytes(id_bytes)) }

pub fn is_id(text: Str) -> Bool { codec.from_hex(text)?.size == id_bytes }
