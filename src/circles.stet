// Finds the circle that a wait would close.
import bytes { Bytes }

// The build of `waiter` can't end until it has `wanted`. A build may have several waits at once.
pub data Wait { waiter: Text, wanted: Text }
pub Wait is Bytes

spec fn has_wait(waits: [Wait], waiter: Str, wanted: Str) -> Bool {
  any wait in waits { wait.waiter == waiter and wait.wanted == wanted }
}

// Each name waits for the next.
spec fn is_chain(waits: [Wait], names: [Text]) -> Bool {
  names.size >= 1 and every i in 1..names.size { has_wait(waits, names[i - 1], names[i]) }
}

// A chain that ends where it began, such as a, b, a.
pub spec fn is_circle(waits: [Wait], names: [Text]) -> Bool {
  names.size >= 2 and is_chain(waits, names) and names[0] == names[names.size - 1]
}

// Returns a circle that `new` would close, beginning and ending with its waiter.
pub fn closed_by(waits: [Wait], new: Wait) -> List<Text>? {
  claim terminates

  // A wait is refused only for a circle that's really there, and that it's part of.
  claim if result is some(names) {
    is_circle(waits + [new], names) and names[0] == new.waiter and names[1] == new.wanted
  }

  // A wait that's allowed makes no circle, of any length.
  claim if result is none {
    every names: [Text] {
      if is_circle(waits + [new], names) { is_circle(waits, names) }
    }
  }

  // For each name that the new wait would depend on, a chain that leads there.
  var chains = Map<Text, List<Text>>()
  chains[new.wanted] = [new.waiter, new.wanted]
  while waits.first_where(wait => chains.has(wait.waiter) and not chains.has(wait.wanted))
      is some(next) {
    decreases waits.count(wait => not chains.has(wait.wanted))
    invariant chains.has(new.wanted)
    invariant every name, chain in chains {
      chain.size >= 2
        and is_chain(waits + [new], chain)
        and chain[0] == new.waiter
        and chain[1] == new.wanted
        and chain[chain.size - 1] == name
    }

    chain = chains.get(next.waiter) else panic("it was just found")
    chains[next.wanted] = chain + [next.wanted]
  }

  prove every names: [Text] {
    if not chains.has(new.waiter) and is_circle(waits + [new], names) { is_circle(waits, names) }
  } by {
    avoids_new_wait(waits, new, chains, names)
  }

  copy chains.get(new.waiter)
}

// No wait leads out of the reached names.
spec fn is_closed(waits: [Wait], reached: Map<Text, List<Text>>) -> Bool {
  every wait in waits {
    if reached.has(wait.waiter) { reached.has(wait.wanted) }
  }
}

proof fn stays_reached(
  waits: [Wait],
  reached: Map<Text, List<Text>>,
  names: [Text],
  from: Int,
  to: Int,
) {
  require is_closed(waits, reached), is_chain(waits, names), 0 <= from <= to < names.size
  require reached.has(names[from])
  claim reached.has(names[to])
  decreases to

  if from < to { stays_reached(waits, reached, names, from, to - 1) }
}

// A circle through the new wait would stay among the reached names all the way round to its waiter.
proof fn avoids_new_wait(waits: [Wait], new: Wait, reached: Map<Text, List<Text>>, names: [Text]) {
  require is_closed(waits, reached), reached.has(new.wanted), not reached.has(new.waiter)
  require is_circle(waits + [new], names)
  claim is_circle(waits, names)

  if names.find_where(name => reached.has(name)) is some(at) {
    stays_reached(waits + [new], reached, names, at, names.size - 1)

    // The last name is also the first, so all of them are reached.
    prove every i in 0..names.size { reached.has(names[i]) } by {
      // Each is reached by going on from the first.
      stays_reached(waits + [new], reached, names, 0, i)
    }
  }
}
