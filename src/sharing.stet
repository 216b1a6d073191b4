// Gets a caller its output, by building it or by waiting for the caller that does.
import io
import ./build
import ./calls { Call, Parent }
import ./circles { Wait }
import ./command
import ./editions { Edition, was_found_within }
import ./followed
import ./inputs
import ./locks { lock_name }
import ./older
import ./recipe
import ./request { Request }
import ./rounds { Notice, Outcome, Round }
import ./shelf { EditionId, Shelf }
import ./store { Store }
import ./waits
import ./workshop { Report, Workshop }

// The build failed, and then `error` kept this call from reporting its inputs to its own build.
pub data UnreportedFailure { failure: rounds.Failure, error: io.Error }

// The edition that a call gets. Unless it comes straight from a fresh call's build, this call
// doesn't know whether it's marked as fresh.
data Answer { edition: Edition, is_from_fresh_build: Bool = false }

spec fn tells_of(notice: Notice, answer: Answer) -> Bool {
  notice.id == answer.edition.id
    and notice.followed == answer.edition.followed
    and notice.was_built_fresh == answer.is_from_fresh_build
}

// This caller found the output in its place, or put it there.
spec fn saw_published(call: Call, id: EditionId) -> Bool {
  Shelf.has_finished(call.shelf(), id) returned true
    or Shelf.publish(call.shelf(), _, id, _) returned _
}

// This caller was told of it in the round for its key, which it joined before the seal.
spec fn was_told_in_time(call: Call, answer: Answer) -> Bool {
  any Round.wait(round) returned some(:built(told)) {
    round.key == call.key and not round.is_late and tells_of(told, answer)
  }
}

// This caller built the edition, or found that it's within the edition's lenders.
spec fn may_have(call: Call, answer: Answer) -> Bool {
  (any build.attempt(_, _, _) returned :built(own) { tells_of(own, answer) })
    or (editions.find(call) returned some(answer.edition) and not answer.is_from_fresh_build)
    or any Round.wait(_) returned some(:built(told)) {
      tells_of(told, answer) and was_found_within(call, told.lenders, told.followed)
    }
}

spec fn is_on_record(call: Call, round: Round) -> Bool {
  if call.parent is some(parent) {
    round.keeps_on_record(Wait { waiter: parent.name, wanted: call.request.name })
  }
}

// This caller has done nothing that would take its wait off the record.
spec fn is_record_intact() -> Bool {
  not Round.end called
    and after waits.record(_, _, _) returned _ { waits.forget_round never called }
}

spec fn was_reported(inputs: [followed.Followed]) -> Bool {
  any Workshop.report(_, report) returned _ { report.inputs == inputs }
}

// Returns the path of the finished output.
pub fn obtain(store: Store, request: Request, parent: Parent?) -> Path {
  // The path is that of an edition for this request and the inputs that it saw.
  claim if succeeds {
    any inputs.survey(paths) returned seen {
      paths == request.all_inputs()
        and last share(call) returned answer
        and call.key == recipe.key(request, seen)
        and identical(result, call.shelf().finished(answer.edition.id))
    }
  }

  claim share.calls.size <= 1
  claim before share(call) {
    identical(call.store, store) and call.request == request and identical(call.parent, parent)
  }

  // A fresh call's edition was built as a fresh one, or has been marked since. No other call marks
  // any.
  claim if succeeds and request.is_fresh {
    last share(call) returned answer
      and (answer.is_from_fresh_build
        or Shelf.mark_fresh(call.shelf(), answer.edition.id) returned _)
  }

  claim before Shelf.mark_fresh(_, _) { request.is_fresh }

  // It gets no path if its own build failed, or if it's told that another's did.
  claim if succeeds {
    every build.attempt(_, _, _) returned own { own is :built(_) }
  }

  claim if succeeds {
    every Round.wait(_) returned told { told is not some(:failed(_)) }
  }

  // A waiter fails with the very error that it was told, even if it can't report to its own build.
  claim every Round.wait(_) returned told {
    if told is some(:failed(failure)) {
      (fails rounds.Failure(own) and own == failure)
        or (parent is not none and fails UnreportedFailure(both) and both.failure == failure)
    }
  }

  // A call from a build gives no path, and no build's failure, until it has reported its own inputs
  // and all that its outcome follows.
  claim before share(_) {
    parent?.workshop is none
      or (last followed.as_seen(request.all_inputs(), _) returned seen
        and any Workshop.without_scratch(_, offered) returned kept {
          offered == seen and was_reported(kept)
        })
  }

  claim if succeeds {
    parent?.workshop is none
      or (last share returned answer and was_reported(answer.edition.followed))
  }

  claim if fails rounds.Failure(failure) {
    parent?.workshop is none or Workshop.report(_, failure.reported) returned _
  }

  workshop = parent?.workshop
  paths = request.all_inputs()
  seen = inputs.survey(paths)
  call = Call { store, request, key: recipe.key(request, seen), parent }
  own = if workshop is some(outer) {
    outer.without_scratch(followed.as_seen(paths, seen))
  } else {
    []
  }

  pass_on(workshop, Report { inputs: own })

  Answer { edition, is_from_fresh_build } = share(call) catch rounds.Failure(failure) {
    {
      pass_on(workshop, failure.reported)

      // The failure may come from an edit, which could be undone before the outer build ends.
      pass_on(workshop, Report { inputs: followed.changes_to(own) })
    } catch error {
      fail UnreportedFailure { failure, error }
    }

    fail failure
  }

  // A fresh call may have shared a plain call's build, whose file then replaces the earlier ones
  // too.
  if request.is_fresh and not is_from_fresh_build { call.shelf().mark_fresh(edition.id) }

  pass_on(workshop, Report { inputs: edition.followed })
  call.shelf().finished(edition.id)
}

fn pass_on(workshop: Workshop?, report: Report) {
  if workshop is some(outer) { outer.report(report) }
}

// Returns a finished edition that will do, or else takes part in rounds until one gives it an
// edition.
fn share(call: Call) -> Answer {
  // This caller checked the edition itself, or got it from a round that vouches for it.
  claim if succeeds {
    (last editions.find(call) returned some(found) and found == result.edition)
      or (last take_part(call, _) returned some(given) and given == result)
  }

  // A fresh call's edition is newer than all that were finished at some point in this call, or else
  // it was built in a round that hadn't been sealed when this caller joined.
  claim if succeeds and call.request.is_fresh {
    (any editions.next_number(counted) returned next {
      identical(counted, call.shelf()) and result.edition.id.number >= next
    }) or was_told_in_time(call, result)
  }

  // Unless it built the edition, that follows no scratch folder of a build that it isn't within.
  claim if succeeds { may_have(call, result) }

  // A call that isn't fresh only builds if no edition fits.
  claim before build.attempt(_, _, _) {
    call.request.is_fresh or last editions.find(call) returned none
  }

  // A failure that it's told of is its own.
  claim every Round.wait(_) returned told {
    if told is some(:failed(failure)) { fails rounds.Failure(own) and own == failure }
  }

  // However many rounds it's in, it builds at most once.
  claim build.attempt.calls.size <= 1
  claim before take_part(given, _) { identical(given, call) }

  // A fresh call is like any other, except that it won't take an edition that's finished by now.
  min_number = if call.request.is_fresh { editions.next_number(call.shelf()) } else { 0 }
  loop {
    if usable_edition(call, min_number) is some(edition) { return Answer { edition } }
    if take_part(call, min_number) is some(answer) { return answer }
  }
}

// Returns the finished edition that will do for this call, if there is one.
fn usable_edition(call: Call, min_number: Int) -> Edition? {
  edition = try editions.find(call)
  if edition.id.number >= min_number { edition } else { none }
}

// Waits or builds in one round. Returns none if the edition's followed inputs may have been checked
// before this caller came, and edited in between. That covers any edition that was finished by
// then. It also returns none if the edition follows a scratch folder that isn't this caller's.
fn take_part(call: Call, min_number: Int) -> Answer? {
  // The edition has been published, as this caller saw for itself or was told in the round for that
  // key. It only believes a round that it joined before the seal.
  claim if succeeds and result is some(answer) {
    saw_published(call, answer.edition.id) or was_told_in_time(call, answer)
  }

  // If another call built it, it was found to be for this one.
  claim if succeeds and result is some(answer) { may_have(call, answer) }

  // A builder only tells its round that a file is there if it saw that.
  claim before Round.end(round, _, outcome) {
    if outcome is :built(notice) | :found(notice) {
      round.key == call.key and saw_published(call, notice.id)
    }
  }

  // A call from a build has its wait on record when it starts to wait for a builder, and for its
  // turn at the name. It still does when it ends the round, after which it waits for no build.
  claim before Round.wait(round) { is_on_record(call, round) and is_record_intact() }
  claim before lead(_, round, _) { is_on_record(call, round) }
  claim before lock_name(_, _) { is_record_intact() }
  claim before Round.end(round, _, _) { is_on_record(call, round) }

  // A caller builds at most once, and only if its round turned out to have no outcome.
  claim build.attempt.calls.size <= 1
  claim before build.attempt(_, _, _) { last Round.wait returned none }

  wait = call.parent.map(parent => Wait { waiter: parent.name, wanted: call.request.name })
  round = rounds.join(call.store, call.key, wait)
  told = round.wait() else return answer_in(lead(call, round, min_number))
  match told {
    :built(notice) if not round.is_late => {
      lenders = notice.lenders else older.search_for_lenders(notice.followed)
      if lenders is some(ids) and call.is_within(ids) { answer_in(told) } else { none }
    }
    :built(_) | :found(_) => none
    :failed(failure) => {
      command.show(failure.printed)
      fail failure
    }
  }
}

fn answer_in(take outcome: Outcome) -> Answer {
  match take outcome {
    :built(notice) | :found(notice) => Answer {
      edition: Edition { id: notice.id, followed: notice.followed },
      is_from_fresh_build: notice.was_built_fresh,
    }
    :failed(failure) => fail failure
  }
}

fn lead(call: Call, round: Round, min_number: Int) -> Outcome {
  // The last look for a finished file comes after the name is locked, and the build borrows that
  // same lock, so it's still open when the file is published.
  claim lock_name.calls.size <= 1
  claim before build.attempt(built, led, turn) {
    identical(built, call) and led.key == round.key and any lock_name(owner, name) returned held {
      identical(owner, call.store) and name == call.request.name and held.handle == turn.handle
    }
  }

  claim before Shelf.publish(shelf, _, _, _) {
    identical(shelf, call.shelf()) and after lock_name(_, _) returned _ {
      last editions.find(call) returned found
        and if found is some(earlier) { earlier.id.number < min_number }
    }
  }

  // Only a fresh call's build replaces earlier editions.
  claim before editions.add(added, _, _) { added.request.is_fresh == call.request.is_fresh }

  // The name isn't unlocked, or changed to a shared lock.
  claim never uses FileControl.flock except [lock_name, locks.lock_store]

  // A build is never told where its output will end up, so it can't write a part of it there.
  claim never uses Shelf.finished except [Shelf.has_finished, Shelf.publish]

  // It built the edition, or found it for this very call.
  claim if succeeds and result is :built(notice) | :found(notice) {
    every answer: Answer {
      if tells_of(notice, answer) { may_have(call, answer) }
    }
  }

  // The waiters are given the outcome that this caller gets, unless that can't be written.
  claim if succeeds { Round.end(_, call.store, result) called }

  // Rounds with other keys may want this name too, and they take turns.
  turn = lock_name(call.store, call.request.name)

  // A killed builder leaves its drafts and its scratch folder.
  area = call.work_area()
  area.clear()

  // An earlier builder may have published it since this caller looked.
  outcome: Outcome = if usable_edition(call, min_number) is some(edition) {
    :found(Notice { id: edition.id, followed: edition.followed })
  } else {
    area.make_room()
    build.attempt(call, round, turn)
  }

  // This comes first, since what the command wrote may have filled the disk.
  area.clear()

  // If this fails, a waiter takes over, as it would from a builder that was killed.
  round.end(call.store, outcome) catch e { Log.line("build-once: can't tell the waiters: {e}") }
  outcome
}
