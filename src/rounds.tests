import io
import system { FakeDisk }
import ./shelf { edition_id }

with Fs, Disk, FileInfo, FileControl = FakeDisk.new()

const failure: Outcome = :failed(Failure { reason: "it broke" })
const built: Outcome = :built(Notice { id: edition_id(2, "") })

test "a waiter that wakes after the next round has begun still gets its own round's outcome" {
  kept = Store.open("store")
  builder = join(kept, "key")
  waiter = join(kept, "key")
  expect builder.wait() is none
  builder.end(kept, failure)
  _ = take builder

  newcomer = join(kept, "key")
  expect newcomer.wait() is none
  expect waiter.wait() == failure
}

test "nothing that a killed builder left in the file is taken for a new caller's outcome" {
  kept = Store.open("store")
  whole = bytes.encode(failure)
  io.save(lock_store(kept).round_file("key"), whole[..each(0..=whole.size)])
  (builder, waiter) = (join(kept, "key"), join(kept, "key"))
  expect builder.wait() is none
  builder.end(kept, built)
  _ = take builder
  expect waiter.wait() == built
}

test "a seal makes later callers late, and isn't taken for an outcome if its builder is killed" {
  kept = Store.open("store")
  (builder, early) = (join(kept, "key"), join(kept, "key"))
  expect builder.wait() is none

  // An earlier builder may have been killed as it wrote.
  builder.file.write_at(0, bytes.encode(each(built, failure))[..each(0, 2)])
  builder.seal()
  late = join(kept, "key")
  expect late.is_late and not early.is_late

  _ = take builder
  expect early.wait() is none
  early.end(kept, failure)
  _ = take early
  expect late.wait() == failure
}
