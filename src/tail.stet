// The end of what a command printed, kept for the callers that didn't see it.

pub type Tail { limit: Size, kept: List<u8> = [], total: Int = 0 }

pub fn Tail.new(limit: Size) -> Tail { Tail { limit } }

pub fn Tail.add(edit self, printed: [u8]) {
  @total += printed.size
  @kept.extend(printed)

  // Trimming only at twice the limit moves each byte at most once.
  if @kept.size > 2 * @limit { @kept.remove_range(0, @kept.size - @limit) }
}

// Returns the last `limit` bytes, after a line that says how many came before them, if any did.
pub fn Tail.bytes(self) -> List<u8> {
  if @total <= @limit { return @kept }
  concat(["build-once: {@total - @limit} earlier bytes are left out\n", @kept.last_items(@limit)])
}

test "a tail is the end of all that was added" (chunks: List<List<u8>>) {
  var tail = Tail.new(3), all = List<u8>()
  for chunk in chunks {
    tail.add(chunk)
    all.extend(chunk)
  }

  notice = if all.size > 3 { "build-once: {all.size - 3} earlier bytes are left out\n" } else { "" }
  expect tail.bytes() == concat([notice, all.last_items(3)])
}
