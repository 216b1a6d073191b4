// A round is the callers that want the same key at the same time, and the one outcome they share.
//
// Each of them opens the round's file, and waits for its lock. Whoever gets the lock and finds no
// outcome in the file is the builder. The system unlocks the file of a builder that's killed, so
// taking over is no different from being first.
//
// The builder writes the outcome and removes the file's name. Its waiters still have the file open,
// so they read that outcome however late they wake, while later callers start a new round.
//
// Followed inputs aren't part of the key, so a caller may join after an edit that came too late for
// the builder to see. So the builder seals the round before its last look at them, and whoever
// joins after that has to look for itself.
import bytes { Bytes }
import io
import ./circles { Wait }
import ./followed { Followed }
import ./locks { LockedStore, is_locked_alone, lock_store, wait_for_lock }
import ./recipe { Key }
import ./shelf { EditionId }
import ./store { Store }
import ./waits
import ./workshop { Report }

// `printed` is what the command wrote to its standard output and standard error. A build that
// carries on after this failure depends on what the command's calls `reported`.
pub data Failure { reason: Text, printed: List<u8> = [], reported: Report = Report {} }

// What a builder tells its waiters about an edition. If it built that, it gives the record's
// `lenders`, and says whether it `was_built_fresh`, and so has its mark already. For a
// builder that gives no lenders, see older.stet.
pub data Notice {
  id: EditionId,
  followed: List<Followed> = [],
  lenders: List<Text>? = none,
  was_built_fresh: Bool = false,
}

// An edition is `found` if it was there by the time that the builder had its turn.
pub type Outcome = built(Notice) | failed(Failure) | found(Notice)
Outcome is Bytes

// A waiter reads the outcome that the builder wrote.
claim every outcome: Outcome { bytes.try_decode<Outcome>(bytes.encode(outcome)) == outcome }

// `recorded_wait` is only here to be kept open. `is_late` means that this caller found it sealed.
pub type Round {
  pub readonly key: Key,
  pub readonly is_late: Bool,
  file: io.File,
  recorded_wait: io.File?,
}

// `wait` was recorded for this round, which has that same file, and so still holds its lock.
pub spec fn Round.keeps_on_record(self, wait: Wait) -> Bool {
  @recorded_wait is some(kept) and any waits.record(_, key, recorded) returned file {
    key == @key and recorded == wait and file.handle == kept.handle
  }
}

// A caller that's part of a build passes that build's wait, and is refused if it closes a circle.
pub fn join(store: Store, key: Key, wait: Wait? = none) -> Round {
  claim if succeeds and wait is some(asked) { waits.record(_, key, asked) returned _ }
  claim before waits.record(_, _, _) { lock_store returned _ }

  claim if succeeds {
    result.key == key
      and any LockedStore.round_file(_, named) returned path {
        named == key and result.file.name == path.display()
      }
  }

  // A round that's still going on is never cleared away.
  claim before clear_away(_, cleared) { cleared == key and last read_outcome returned some(_) }

  // It all happens under one hold of the lock, so no round can end partway through.
  claim lock_store.calls.size <= 1

  locked = lock_store(store)
  path = locked.round_file(key)

  // If a builder was killed while ending its round, that outcome is from before this caller's time.
  if io.exists(path) and read_outcome(io.open(path)) is not none { clear_away(locked, key) }

  recorded_wait = wait.map(asked => waits.record(locked, key, asked))
  file = io.open_to_write(path, durable: false)
  Round { key, is_late: file.size() > 0, file, recorded_wait }
}

// Returns the round's outcome, or none if this caller is now its builder.
pub fn Round.wait(self) -> Outcome? {
  // The outcome is read under the round's lock, which a builder then keeps.
  claim before io.File.read_all(_, _) { is_locked_alone(@file) and io.File.unlock never called }
  claim if succeeds {
    any io.File.read_all(file, _) returned contents {
      file.handle == @file.handle and result == bytes.try_decode<Outcome>(contents)
    }
  }

  claim if succeeds and result is none { io.File.unlock never called }

  // The record of the wait is left alone.
  claim before io.File.unlock(file) { file.handle == @file.handle }
  claim before io.File.lock(file, _, _) { file.handle == @file.handle }

  wait_for_lock(@file)
  outcome = try read_outcome(@file)
  @file.unlock()
  outcome
}

// A sealed round's file isn't empty, though it has no outcome yet.
pub fn Round.seal(self) { @file.resize(1) }

pub fn Round.end(self, store: Store, outcome: Outcome) {
  // Its waiters stay on record until the outcome is there for them to read.
  claim before clear_away(_, cleared) {
    cleared == @key and any io.File.write_at(file, at, written) returned _ {
      file.handle == @file.handle and at == 0 and bytes.try_decode<Outcome>(written) == outcome
    }
  }

  claim if succeeds { clear_away returned _ }

  locked = lock_store(store)
  @file.resize(0)
  @file.write_at(0, bytes.encode(outcome))
  clear_away(locked, @key)
}

// The part of an outcome that a killed builder left doesn't decode, so it counts as none.
fn read_outcome(file: io.File) -> Outcome? { bytes.try_decode<Outcome>(file.read_all()) }

fn clear_away(store: LockedStore, key: Key) {
  waits.forget_round(store, key)
  io.remove(store.round_file(key), durable: false)
}
