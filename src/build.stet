// One build: the command, the checks on what it made, and its publication.
import file_details
import io
import tasks
import ./ancestry
import ./calls { Call, Parent }
import ./command
import ./editions { Record }
import ./followed { Checker, were_found_same }
import ./inputs
import ./lookout { Lookout }
import ./recipe
import ./rounds { Failure, Notice, Outcome, Round }
import ./shelf { Shelf }
import ./tail { Tail }
import ./workshop { Report, Workshop, lenders_of }

// A command may print without end, and this much is plenty to show why it failed.
const max_shared_bytes = 1 << 20

const no_output = Problem { reason: "the command didn't write a regular file at $BUILD_ONCE_OUT" }

data Problem { reason: Text }

Problem is Shown {
  fn text(self) -> Text { @reason }
}

// `turn` is the lock on the output's name.
pub fn attempt(call: Call, round: Round, turn: io.File) -> Outcome {
  claim if result is :built(made) { Shelf.publish(call.shelf(), _, made.id, _) returned _ }

  claim result is not :found(_)

  // Even a failure says what the command's calls reported.
  claim every Workshop.gather(_) returned all {
    match result {
      :built(made) | :found(made) => made.followed == all.inputs
      :failed(failure) => failure.reported == all
    }
  }

  claim after command.run(_, _, _, _, _, _) returned _ { Workshop.gather returned _ }

  var printed = Tail.new(max_shared_bytes), reported = Report {}
  notice = make(call, round, turn, edit printed, edit reported) catch e {
    return :failed(Failure { reason: "{e}", printed: printed.bytes(), reported })
  }

  :built(notice)
}

// Publishes an edition, and returns what the round is to be told of it.
fn make(
  call: Call,
  round: Round,
  turn: io.File,
  edit printed: Tail,
  edit reported: Report,
) -> Notice {
  // A draft is published only under the key of the inputs that were seen before its command ran,
  claim before Shelf.publish(shelf, _, _, _) {
    last inputs.survey(call.request.all_inputs()) returned seen
      and shelf.key == recipe.key(call.request, seen)
  }

  claim before command.run(_, _, _, _, _, _) { inputs.survey returned _ }
  claim before inputs.survey(_) { not command.run called }

  // with a tick of the clock in between, so that no edit can leave a stamp as it was,
  claim before command.run(_, _, _, _, _, _) {
    call.request.all_inputs().is_empty()
      or after inputs.survey(_) returned _ { inputs.wait_for_tick returned _ }
  }

  // only if that command succeeded and wrote a regular file, which no other name can change,
  claim before Shelf.publish(_, draft, _, _) {
    last command.run(_, call.request, draft, _, _, _) returned none
      and last file_details.metadata(draft, false) returned some(found)
      and found.kind is :file
      and found.links <= 1
  }

  // and only if those inputs were found unchanged after it.
  claim before Shelf.publish(_, _, _, _) {
    last inputs.survey returned seen
      and last inputs.first_changed(call.request.all_inputs(), seen) returned none
  }

  claim before command.run(_, _, _, _, _, _) { not inputs.first_changed called }

  // The way to them is watched from before the command until after that look, if it can be, and
  // nothing is published if it was disturbed.
  claim before command.run(_, _, _, _, _, _) {
    call.request.all_inputs().is_empty()
      or lookout.start(call.request.all_inputs(), _, _) returned _
  }

  claim before Lookout.stop(_) { inputs.first_changed returned _ }
  claim before Shelf.publish(_, _, _, _) {
    every lookout.start(_, _, _) returned started {
      if started is not none { last Lookout.first_disturbed returned none }
    }
  }

  // Those inputs are the listed ones, and the program that's run, if it's named by a path.
  claim before command.run(_, ran, _, _, _, _) {
    last inputs.survey(surveyed) returned _
      and (every listed in ran.inputs { surveyed.has(listed) })
      and if ran.program.has('/') { surveyed.has(ran.program) }
  }

  // The command is lent the lock on the name, and its calls can find this build from the start.
  claim before command.run(used, _, _, _, lent, _) {
    lent.handle == turn.handle
      and identical(used, call.store)
      and ancestry.note_builder(call.work_area()) returned _
  }

  // The edition follows all that its command's calls reported. Each of those was found to be the
  // same once the command had ended and the round was sealed.
  claim before Workshop.gather(gathered) {
    command.run returned _ and last Workshop.open returned opened and identical(gathered, opened)
  }

  claim before Checker.is_same(_, _) { command.run returned _ and Round.seal returned _ }
  claim before editions.add(record: kept) {
    last Workshop.gather returned all
      and all.is_complete
      and kept.followed == all.inputs
      and were_found_same(kept.followed)
  }

  // It's kept for the builds whose scratch folders were found on the way to those.
  claim before editions.add(record: kept) {
    last lenders_of(kept.followed) returned found and kept.lenders == found
  }

  // It's added for this very call, and names no edition that it replaces.
  claim before editions.add(added, _, kept) { identical(added, call) and kept.replaces is none }

  // A caller that joined before the seal can count on the file being finished after it came.
  claim before Shelf.publish(_, _, _, _) { Round.seal returned _ }

  claim if succeeds { Shelf.publish(call.shelf(), _, result.id, _) returned _ }

  // The waiters are told of the lenders that are on record, and whether the file has its mark.
  claim if succeeds {
    last editions.add(_, _, kept) returned _
      and result.lenders == kept.lenders
      and result.was_built_fresh == call.request.is_fresh
  }

  paths = call.request.all_inputs()
  before = inputs.survey(paths)
  if recipe.key(call.request, before) != call.key {
    fail Problem { reason: "an input changed before the build" }
  }

  if not before.is_empty() { inputs.wait_for_tick() }

  area = call.work_area()
  draft = area.new_draft()

  // The parent's workshop is looked up again, since its builder may have been replaced by now.
  outer = if call.parent is some(parent) {
    Parent.find(call.store, parent.name).workshop
  } else {
    none
  }

  workshop = Workshop.open(area, outer)
  ancestry.note_builder(area)
  watch = if before.is_empty() { none } else { lookout.start(paths, before, area.new_folder()) }

  (_, disturbed) = tasks.all(
    () => {
      problem = command.run(call.store, call.request, draft, workshop.scratch(), turn, edit printed)
      reported = workshop.gather()
      if problem is some(reason) { fail Problem { reason } }

      if inputs.first_changed(paths, before) is some(input) { fail changed(input) }

      if watch is some(started) { started.stop() }
    },
    () => (try watch).first_disturbed(),
  )

  if disturbed is some(input) { fail changed(input) }

  round.seal()
  var checker = Checker.new()
  if checker.first_changed(reported.inputs) is some(input) { fail changed(input.given) }

  lenders = lenders_of(reported.inputs)
  area.detach(draft)
  made = file_details.metadata(draft, follow: false) else fail no_output
  if made.kind is not :file { fail no_output }
  if made.links > 1 {
    fail Problem { reason: "another process made a link to the output" }
  }

  if not reported.is_complete {
    fail Problem { reason: "can't read which inputs its calls had" }
  }

  own = before.map(seen => seen.contents)
  record = Record { name: call.request.name, own, followed: reported.inputs, lenders }
  id = editions.add(call, draft, record)
  Notice { id, followed: record.followed, lenders, was_built_fresh: call.request.is_fresh }
}

fn changed(input: Str) -> Problem {
  Problem { reason: "the input {input} changed during the build" }
}
