import system { FakeDisk }
import ./locks { lock_store }
import ./rounds
import ./shelf { edition_id }
import ./store { Store }

with Fs, Disk, FileInfo, FileControl = FakeDisk.new()

const a1: Key = "a1".repeat(32)
const b1: Key = "b1".repeat(40)  // See `older.is_long_key`.
const b2: Key = "b2".repeat(32)

const a_for_b = Wait { waiter: "a", wanted: "b" }
const b_for_a = Wait { waiter: "b", wanted: "a" }

const built: rounds.Outcome = :built(rounds.Notice { id: edition_id(1, "") })

test "a wait counts until its caller is gone, and a refused one never does" {
  kept = lock_store(Store.open("store"))
  first = record(kept, b1, a_for_b)
  expect record(kept, a1, b_for_a) fails Circle { names: ["b", "a", "b"] }
  expect current(kept) == [a_for_b]

  _ = take first
  _second = record(kept, a1, b_for_a)
  expect current(kept) == [b_for_a] and kept.wait_files().size == 1
}

test "a wait stops counting when its own round ends, even if its caller hasn't woken" {
  kept = Store.open("store")
  _sleeper = rounds.join(kept, b1, a_for_b)
  rounds.join(kept, b2).end(kept, built)
  expect current(lock_store(kept)) == [a_for_b]

  rounds.join(kept, b1).end(kept, built)
  expect current(lock_store(kept)).is_empty()
}
