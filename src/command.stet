// Runs a caller's command.
import exec
import io
import system
import unix
import ./request { Request }
import ./store { Store }
import ./tail { Tail }

// How long the processes that a command started may outlast it, as a `tee` of its log does.
const straggler_time = 2s

// Well clear of the descriptors that scripts pick for themselves.
pub const lock_descriptor = 100

// The first word of a relay's command line. The command's words follow it.
pub const relay_option = "--relay"

// On a relay's standard error, this comes between any warnings and the reason that the command
// failed.
const reason_mark: u8 = 0

spec fn is_set(options: exec.Start, name: Str, value: Str) -> Bool {
  options.env.filter(variable => variable.name == name).map(variable => variable.value) == [value]
}

// Returns why the command failed, or none if it and all that it started have ended well.
//
// The command's processes get a copy of `turn`, the lock on the output's name. So if this program
// is killed, its replacement doesn't start until they're gone too.
pub fn run(
  store: Store,
  request: Request,
  draft: Path,
  scratch: Path,
  turn: io.File,
  edit printed: Tail,
) -> Text? {
  claim if succeeds and result is none {
    last exec.run_streaming returned ran and ran.status is :exited(0)
  }

  // It's the caller's own command that runs, by itself or through a relay, and it's told where to
  // write.
  claim exec.run_streaming.calls.size <= 1
  claim before exec.run_streaming(command, options, _, _, _, _) {
    (identical(command, exec.any_program(request.program, request.arguments))
        and options.group is :tree(_))
      or (identical(command, relay_command(request)) and options.group is :new_session)
  }

  claim before exec.run_streaming(_, options, _, _, _, _) {
    is_set(options, "BUILD_ONCE_OUT", draft.display())
      and is_set(options, "BUILD_ONCE_TMP", scratch.display())
  }

  // Any call that it makes is told which build it's part of, and where that build's store is.
  claim before exec.run_streaming(_, options, _, _, _, _) {
    is_set(options, "BUILD_ONCE_PARENT", request.name)
      and is_set(options, "BUILD_ONCE_PARENT_DIR", store.root.display())
  }

  // Its processes end with this one, and hold the lock until they have.
  claim before exec.run_streaming(_, options, _, _, _, _) {
    options.parent_death_signal is none
      and options.first_extra_fd == lock_descriptor
      and any Exec.from_file(file, _) returned :ok(lent) {
        file == turn.handle and options.extra_fds == [lent.id()]
      }
  }

  lent_turn = match Exec.from_file(turn.handle, 0) {
    :ok(descriptor) => descriptor
    :failed(reason) => fail turn.error(reason)
  }

  options = exec.Start {
    extra_fds: [lent_turn.id()],
    first_extra_fd: lock_descriptor,
    env: [
      exec.Variable { name: "BUILD_ONCE_OUT", value: draft.display() },
      exec.Variable { name: "BUILD_ONCE_TMP", value: scratch.display() },
      exec.Variable { name: "BUILD_ONCE_PARENT", value: request.name },
      exec.Variable { name: "BUILD_ONCE_PARENT_DIR", value: store.root.display() },
    ],
  }

  if has_terminal() {
    run_by_relay(request, options, chunk => pass_on(chunk, edit printed))
  } else {
    command = exec.any_program(request.program, request.arguments)
    run_in_tree(command, options, chunk => pass_on(chunk, edit printed))
  }
}

fn pass_on(chunk: [u8], edit printed: Tail) {
  show(chunk)
  printed.add(chunk)
}

// If this process can't open it, nor can the command.
fn has_terminal() -> Bool {
  _ = io.open("/dev/tty") catch _ { return false }
  true
}

// A tree ends with this program, however that's killed, and nothing in it outlasts the run.
fn run_in_tree(command: Command, base: exec.Start, on_output: fn([u8])) -> Text? {
  options = exec.Start { ..base, error: :same_as_output, group: :tree(straggler_time) }
  ran = exec.run_streaming(command, options, on_output: on_output) catch e { return reason_for(e) }
  reason_in(ran.status)
}

// A tree keeps its starter's terminal, and is stopped if it uses that. A new session has none, but
// isn't a tree. So a relay, which is this program again, starts the tree from a new session. The
// relay is killed when this process is, and the tree ends with it.
fn run_by_relay(request: Request, base: exec.Start, on_output: fn([u8])) -> Text? {
  options = exec.Start { ..base, group: :new_session }
  stop = exec.StopOptions { error_bytes: system.no_limit }
  ran = exec.run_streaming(
    relay_command(request),
    options,
    stop: stop,
    on_output: on_output,
  ) catch e {
    return reason_for(e)
  }

  (warnings, reason) = ran.error.cut(reason_mark)
  show(warnings)
  if reason is some(given) { given.utf8_lossy() } else { reason_in(ran.status) }
}

fn relay_command(request: Request) -> Command {
  exec.any_program("/proc/self/exe", [relay_option, request.program] + request.arguments)
}

// What the command prints goes to standard output. If it fails, the reason goes to standard error.
pub fn relay(program: Str, arguments: [Text]) -> u8 {
  // The command runs once, as it would without a relay, and has the lock that this process was
  // lent.
  claim exec.run_streaming.calls.size <= 1
  claim before exec.run_streaming(command, options, _, _, _, _) {
    identical(command, exec.any_program(program, arguments))
      and options.group is :tree(_)
      and any Exec.inherited(_) returned :ok(lent) { options.extra_fds == [lent.id()] }
  }

  claim if result == 0 {
    last exec.run_streaming returned ran and ran.status is :exited(0)
  }

  // This is `lock_descriptor`, which has to be written out here.
  :ok(turn) = Exec.inherited("100")
    else return io.report(2, "build-once: only a builder can use {relay_option}")
  options = exec.Start { extra_fds: [turn.id()], first_extra_fd: lock_descriptor }
  command = exec.any_program(program, arguments)

  // If a write fails then the builder is gone, and this process is about to be killed.
  reason = run_in_tree(command, options, chunk => io.write_stdout(chunk) catch _ {}) else return 0
  show(concat([[reason_mark], reason]))
  1
}

fn reason_for(error: exec.RunError) -> Text {
  match error.reason {
    :exited(code) => exit_message(code)
    :killed(signal) => signal_message(signal)
    :output_incomplete =>
      "the command left a process running, which may not have finished the output"
    else => "can't run {error}"
  }
}

fn reason_in(status: exec.ExitStatus) -> Text? {
  match status {
    :exited(0) => none
    :exited(code) => exit_message(code)
    :killed(signal) => signal_message(signal)
    else => panic("a run fails unless its command ended by itself")
  }
}

// Standard output is kept for the path. If nobody can see the messages, the build still goes on.
pub fn show(printed: [u8]) { _ = Stderr.write(printed) }

fn exit_message(code: Int) -> Text { "the command exited with {code}" }

fn signal_message(signal: Int) -> Text { "the command was killed by signal {signal}" }
