// The record of what each build is waiting for. It's only read or changed under the store's lock,
// so of two waits that would make a circle together, the second always sees the first.
//
// A wait is a file that its caller keeps locked. One that isn't locked was left by a caller that
// has been killed, and doesn't count.
import bytes { Bytes }
import io
import ./circles { Wait }
import ./locks { LockedStore, is_locked, is_locked_alone }
import ./recipe { Key }

pub data Circle { names: List<Text> }

// Records a wait in the round for `key`, unless it would close a circle. It counts until the result
// is dropped, or that round ends.
pub fn record(store: LockedStore, key: Key, wait: Wait) -> io.File {
  claim before write(_, recorded) {
    recorded == wait and last current returned others and circles.closed_by(others, wait) is none
  }

  claim if succeeds {
    any write(_, _) returned file { file.handle == result.handle }
  }

  claim if fails Circle(circle) {
    last current returned others and circles.closed_by(others, wait) == circle.names
  }

  if circles.closed_by(current(store), wait) is some(names) { fail Circle { names } }
  write(store.new_wait_file(key), wait)
}

// A round's waiters may be slow to wake, but once it has an outcome they hold nobody up.
pub fn forget_round(store: LockedStore, key: Key) {
  for path in store.wait_files(of_key: key) { io.remove(path, durable: false) }
}

fn write(path: Path, wait: Wait) -> io.File {
  claim if succeeds {
    (any io.File.add(file, written) returned _ {
      file.handle == result.handle and bytes.try_decode<Wait>(written) == wait
    }) and is_locked_alone(result)
  }

  file = io.create_new(path, replacing: none)
  file.add(bytes.encode(wait))
  file.lock(wait: 0s)
  file
}

spec fn is_accounted_for(path: Path, found: [Wait]) -> Bool {
  (any is_locked(file) returned false { file.name == path.display() })
    or any io.File.read_all(file, _) returned contents {
      file.name == path.display()
        and bytes.try_decode<Wait>(contents) is some(wait)
        and found.has(wait)
    }
}

spec fn was_read(wait: Wait) -> Bool {
  any io.File.read_all(_, _) returned contents { bytes.try_decode<Wait>(contents) == wait }
}

// Returns the waits that count, and removes the others.
fn current(store: LockedStore) -> List<Wait> {
  // The wait in each file is returned, unless that file was found unlocked.
  claim if succeeds {
    any LockedStore.wait_files(_, of_key) returned paths {
      of_key is none and every path in paths { is_accounted_for(path, result) }
    }
  }

  // No other wait is returned, so none is made up,
  claim if succeeds {
    every wait in result { was_read(wait) }
  }

  // and a killed caller's wait isn't read.
  claim before io.File.read_all(file, _) {
    any is_locked(tested) returned true { tested.handle == file.handle }
  }

  // No live caller's wait is removed.
  claim before io.remove(path, _) {
    any is_locked(file) returned false { file.name == path.display() }
  }

  var found = List<Wait>()
  paths = store.wait_files()
  for at, path in paths {
    invariant every earlier in paths[..at] { is_accounted_for(earlier, found) }

    file = io.open(path)
    if is_locked(file) {
      found.push(bytes.try_decode<Wait>(file.read_all()) else fail file.error(:invalid))
    } else {
      io.remove(path, durable: false)
    }
  }

  found
}
