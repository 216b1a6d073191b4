// Gets a caller its output.
import io
import ./command
import ./recipe { Key }
import ./request { Request }
import ./store { Store }

pub type Outcome = built | failed(Text)

// Returns the path of the finished output, and builds it if it isn't there.
pub fn obtain(store: Store, request: Request) -> Path {
  key = recipe.key(request)
  if not store.has_finished(key, request.name) {
    outcome = build(store, request, key)
    store.discard_drafts(request.name)
    if outcome is :failed(reason) { fail Failure { reason } }
  }

  store.finished(key, request.name)
}

pub data Failure { reason: Text }

fn build(store: Store, request: Request, key: Key) -> Outcome {
  draft = store.new_draft(request.name)
  if command.run(request, draft) is some(reason) { return :failed(reason) }
  if io.stat_no_follow(draft)?.kind != :file {
    return :failed("the command didn't write a regular file at $BUILD_ONCE_OUT")
  }

  store.publish(draft, key, request.name)
  :built
}
