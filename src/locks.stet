// The locks in a store. They're taken in this order: a round's, a name's, and then the store's.
import io
import system
import ./older
import ./recipe { Key, is_key }
import ./request { Name }
import ./store { Store, is_id, is_store, unique_id }

// An exclusive lock on `file` was granted.
pub spec fn is_locked_alone(file: io.File) -> Bool {
  any io.File.lock(locked, _, is_shared) returned _ {
    locked.handle == file.handle and not is_shared
  }
}

// The lock lasts until the file is closed.
fn lock_file(path: Path) -> io.File {
  file = io.open_to_write(path, durable: false)
  wait_for_lock(file)
  file
}

// Waits for as long as it takes. It goes an hour at a time, because a wait with no limit tells the
// user after 10 s to end the other run, and a build may rightly take much longer.
pub fn wait_for_lock(file: io.File) {
  claim if succeeds {
    last io.File.lock(_, _, false) returned _ and is_locked_alone(file)
  }

  loop {
    file.lock(wait: 1h) catch io.Error { reason: :busy, .. } { continue }
    return
  }
}

pub fn is_locked(file: io.File) -> Bool {
  claim if succeeds { result == (io.File.lock failed _) }

  file.lock(wait: 0s, shared: true) catch io.Error { reason: :busy, .. } { return true }
  false
}

// Whoever holds this is the only one that builds that name, or clears its work area.
pub fn lock_name(store: Store, name: Name) -> io.File {
  claim if succeeds {
    is_locked_alone(result) and result.name == name_file(store, name).display()
  }

  lock_file(name_file(store, name))
}

pub fn is_name_locked(store: Store, name: Name) -> Bool {
  file = io.open(name_file(store, name)) catch io.Error { reason: :missing, .. } { return false }
  is_locked(file)
}

pub fn name_file(store: Store, name: Name) -> Path { "{store.root}/names/{name}" }

// The build of one name, in one store.
pub data Build { store: Store, name: Text }

// Returns the build whose lock is the file at `real_path`, if that's a name's lock in any store.
pub fn build_locked_by(real_path: Str) -> Build? {
  (folder, name) = real_path.cut_last('/')
  if not folder.ends_with("/names") { return none }

  root = system.any_path(io.real_path(system.any_path("{folder}/..")))
  if not is_store(root) { return none }
  Build { store: Store.at(root), name: try name }
}

// The store while its lock is held, which is the only way to reach the rounds and the waits.
pub type LockedStore { root: Path, lock: io.File }

pub fn lock_store(store: Store) -> LockedStore {
  claim if succeeds { is_locked_alone(result.lock) }

  LockedStore { root: store.root, lock: lock_file("{store.root}/lock") }
}

pub fn LockedStore.round_file(self, key: Key) -> Path { "{@root}/rounds/{key}" }

pub fn LockedStore.new_wait_file(self, key: Key) -> Path { "{@root}/waits/{key}.{unique_id()}" }

pub fn LockedStore.wait_files(self, of_key: Key? = none) -> List<Path> {
  var paths = List<Path>()
  for name in io.list_names("{@root}/waits") {
    key = key_of_wait(name) else continue
    if of_key is none or key == of_key { paths.push("{@root}/waits/{name}") }
  }

  paths
}

fn key_of_wait(file_name: Str) -> Key? {
  (key, some(id)) = file_name.cut('.') else return none
  if (is_key(key) or older.is_long_key(key)) and is_id(id) { key } else { none }
}
