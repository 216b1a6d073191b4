// Runs a caller's command.
import exec
import io
import system
import unix
import ./request { Request }
import ./store { Store }
import ./tail { Tail }

// How long the processes that a command started may outlast it, as a `tee` of its log does.
const straggler_time = 2s

// Well clear of the descriptors that scripts pick for themselves.
pub const lock_descriptor = 100

spec fn is_set(options: exec.Start, name: Str, value: Str) -> Bool {
  options.env.filter(variable => variable.name == name).map(variable => variable.value) == [value]
}

// Returns why the command failed, or none if it and all that it started have ended well.
//
// The command's processes get a copy of `turn`, the lock on the output's name. So if this program
// is killed, its replacement doesn't start until they're gone too.
pub fn run(
  store: Store,
  request: Request,
  draft: Path,
  scratch: Path,
  turn: io.File,
  edit printed: Tail,
) -> Text? {
  claim if succeeds and result is none {
    last exec.run_streaming returned ran and ran.status is :exited(0)
  }

  // It's the caller's own command that runs, and it's told where to write.
  claim exec.run_streaming.calls.size <= 1
  claim before exec.run_streaming(command, options, _, _, _, _) {
    identical(command, exec.any_program(request.program, request.arguments))
      and is_set(options, "BUILD_ONCE_OUT", draft.display())
      and is_set(options, "BUILD_ONCE_TMP", scratch.display())
  }

  // Any call that it makes is told which build it's part of, and where that build's store is.
  claim before exec.run_streaming(_, options, _, _, _, _) {
    is_set(options, "BUILD_ONCE_PARENT", request.name)
      and is_set(options, "BUILD_ONCE_PARENT_DIR", store.root.display())
  }

  // Its processes end with this one, and hold the lock until they have.
  claim before exec.run_streaming(_, options, _, _, _, _) {
    options.group is :tree(_)
      and any Exec.from_file(file, _) returned :ok(lent) {
        file == turn.handle and options.extra_fds == [lent.id()]
      }
  }

  lent_turn = match Exec.from_file(turn.handle, 0) {
    :ok(descriptor) => descriptor
    :failed(reason) => fail turn.error(reason)
  }

  options = exec.Start {
    error: :same_as_output,
    // A tree ends with this program, however that's killed, and nothing in it outlasts the run.
    group: :tree(straggler_time),
    extra_fds: [lent_turn.id()],
    first_extra_fd: lock_descriptor,
    env: [
      exec.Variable { name: "BUILD_ONCE_OUT", value: draft.display() },
      exec.Variable { name: "BUILD_ONCE_TMP", value: scratch.display() },
      exec.Variable { name: "BUILD_ONCE_PARENT", value: request.name },
      exec.Variable { name: "BUILD_ONCE_PARENT_DIR", value: store.root.display() },
    ],
  }

  command = exec.any_program(request.program, request.arguments)
  ran = exec.run_streaming(command, options, on_output: chunk => {
    show(chunk)
    printed.add(chunk)
  }) catch e {
    return match e.reason {
      :exited(code) => exit_message(code)
      :killed(signal) => signal_message(signal)
      :output_incomplete =>
        "the command left a process running, which may not have finished the output"
      else => "can't run {e}"
    }
  }

  match ran.status {
    :exited(0) => none
    :exited(code) => exit_message(code)
    :killed(signal) => signal_message(signal)
    else => panic("a run fails unless its command ended by itself")
  }
}

// Standard output is kept for the path. If nobody can see the messages, the build still goes on.
pub fn show(printed: [u8]) { _ = Stderr.write(printed) }

fn exit_message(code: Int) -> Text { "the command exited with {code}" }

fn signal_message(signal: Int) -> Text { "the command was killed by signal {signal}" }
