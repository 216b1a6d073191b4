import io
import system { FakeDisk }

with Fs, Disk, FileInfo, FileControl = FakeDisk.new()

const failure: Outcome = :failed(Failure { reason: "it broke" })
const built: Outcome = :built(Edition { id: store.edition_id(2, "") })

test "a waiter that wakes after the next round has begun still gets its own round's outcome" {
  kept = Store.open("store")
  builder = join(kept, "key")
  waiter = join(kept, "key")
  expect builder.wait() is none
  builder.end(kept, failure)
  _ = take builder

  newcomer = join(kept, "key")
  expect newcomer.wait() is none
  expect waiter.wait() == failure
}

test "nothing that a killed builder left in the file is taken for a new caller's outcome" {
  kept = Store.open("store")
  whole = bytes.encode(failure)
  io.save(kept.lock().round_file("key"), whole[..each(0..=whole.size)])
  (builder, waiter) = (join(kept, "key"), join(kept, "key"))
  expect builder.wait() is none
  builder.end(kept, built)
  _ = take builder
  expect waiter.wait() == built
}
