// One build: the command, the checks on what it made, and its publication.
import io
import ./command
import ./inputs
import ./recipe { Key }
import ./request { Request }
import ./rounds { Failure, Outcome }
import ./store { Store }

fn failed(reason: Str) -> Outcome { :failed(Failure { reason }) }

pub fn attempt(store: Store, request: Request, key: Key, turn: io.File) -> Outcome {
  // A draft is published only under the key of the inputs that were seen before its command ran,
  claim before Store.publish(_, _, published, _) {
    last inputs.survey(request.inputs) returned seen and published == recipe.key(request, seen)
  }

  claim before command.run(_, _, _) { inputs.survey returned _ }
  claim before inputs.survey(_) { not command.run called }

  // only if that command succeeded,
  claim before Store.publish(_, draft, _, _) { last command.run(request, draft, _) returned none }

  // and only if those inputs were found unchanged after it.
  claim before Store.publish(_, _, _, _) {
    last inputs.survey returned seen
      and last inputs.first_changed(request.inputs, seen) returned none
  }

  claim before command.run(_, _, _) { not inputs.first_changed called }

  claim if succeeds and result is :built { Store.publish returned _ }

  before = inputs.survey(request.inputs)
  if recipe.key(request, before) != key { return failed("an input changed before the build") }
  if not before.is_empty() { inputs.wait_for_tick() }

  draft = store.new_draft(request.name)
  if command.run(request, draft, turn) is some(reason) { return failed(reason) }
  if inputs.first_changed(request.inputs, before) is some(input) {
    return failed("the input {input} changed during the build")
  }

  if io.stat_no_follow(draft)?.kind != :file {
    return failed("the command didn't write a regular file at $BUILD_ONCE_OUT")
  }

  store.publish(draft, key, request.name)
  :built
}
