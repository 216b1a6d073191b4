// Gets a caller its output, by building it or by waiting for the caller that does.
import ./build
import ./circles { Wait }
import ./command
import ./inputs
import ./recipe { Key }
import ./request { Request }
import ./rounds { Outcome, Round }
import ./store { Store }

// Returns the path of the finished output. `parent` names the build that this call is part of.
pub fn obtain(store: Store, request: Request, parent: Text?) -> Path {
  // A caller builds at most once, and only if its round turned out to have no outcome.
  claim build.attempt.calls.size <= 1
  claim before build.attempt(_, _, _, _) { last Round.wait returned none }

  // It gets no path if its own build failed, or if it's told that another's did.
  claim if succeeds {
    every build.attempt(_, _, _, _) returned own { own is :built }
  }

  claim if succeeds {
    every Round.wait(_) returned told { told is none | some(:built) }
  }

  key = recipe.key(request, inputs.survey(request.inputs))
  if not store.has_finished(key, request.name) {
    round = rounds.join(store, key, parent.map(waiter => Wait { waiter, wanted: request.name }))
    shared_outcome = round.wait()
    if shared_outcome is some(:failed(failure)) { command.show(failure.printed) }
    outcome = shared_outcome else lead(store, request, key, round)
    if outcome is :failed(failure) { fail failure }
  }

  store.finished(key, request.name)
}

fn lead(store: Store, request: Request, key: Key, round: Round) -> Outcome {
  // Rounds with other keys may want this name too, and they take turns.
  turn = store.lock_name(request.name)

  // An earlier builder may have published it since this caller looked.
  outcome: Outcome = if store.has_finished(key, request.name) {
    :built
  } else {
    build.attempt(store, request, key, turn)
  }

  // The drafts go first, since they may have filled the disk.
  store.discard_drafts(request.name)

  // If this fails, a waiter takes over, as it would from a builder that was killed.
  round.end(store, outcome) catch e { Log.line("build-once: can't tell the waiters: {e}") }
  outcome
}
