// A round is the callers that want the same key at the same time, and the one outcome they share.
//
// Each of them opens the round's file, and waits for its lock. Whoever gets the lock and finds no
// outcome in the file is the builder. The system unlocks the file of a builder that's killed, so
// taking over is no different from being first.
//
// The builder writes the outcome and removes the file's name. Its waiters still have the file open,
// so they read that outcome however late they wake, while later callers start a new round.
import bytes { Bytes }
import io
import ./recipe { Key }
import ./store { Store, wait_for_lock }

// `printed` is what the command wrote to its standard output and standard error.
pub data Failure { reason: Text, printed: List<u8> = [] }

pub type Outcome = built | failed(Failure)
Outcome is Bytes

// A waiter reads the outcome that the builder wrote.
claim every outcome: Outcome { bytes.try_decode<Outcome>(bytes.encode(outcome)) == outcome }

pub type Round { key: Key, file: io.File }

pub fn join(store: Store, key: Key) -> Round {
  _lock = store.lock()
  round = open(store, key)
  if round.outcome() is none { return round }

  // Its builder was killed while ending it. That outcome is from before this caller's time.
  round.clear_away(store)
  open(store, key)
}

fn open(store: Store, key: Key) -> Round {
  Round { key, file: io.open_to_write(store.round_file(key), durable: false) }
}

// Returns the round's outcome, or none if this caller is now its builder.
pub fn Round.wait(self) -> Outcome? {
  wait_for_lock(@file)
  outcome = try @outcome()
  @file.unlock()
  outcome
}

pub fn Round.end(self, store: Store, outcome: Outcome) {
  _lock = store.lock()
  @file.resize(0)
  @file.write_at(0, bytes.encode(outcome))
  @clear_away(store)
}

// The part of an outcome that a killed builder left doesn't decode, so it counts as none.
fn Round.outcome(self) -> Outcome? { bytes.try_decode<Outcome>(@file.read_all()) }

fn Round.clear_away(self, store: Store) { io.remove(store.round_file(@key), durable: false) }
