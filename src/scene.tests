// What the simulated tests share: a machine for the real main, ways to run several calls on it, and
// `steps`, a program that stands in for build scripts.
import exec
import file_details
import io
import sim
import system
import tasks
import server/scenarios {
  CommandResult, HostProcess, read_file, run_command, start_command, write_file,
}
import ./main

pub fn with_tool(scene: fn()) {
  scenarios.run(
    main.main,
    autostart: false,
    files: [("in", "old")],
    other_programs: run_program,
    scene,
  )
}

// Here the step `need:client` gives the contents of the file `in`.
pub fn with_client(scene: fn()) {
  with_tool(() => {
    write_file("client.inputs", "in")
    write_file("client.steps", "copy:in")
    scene()
  })
}

// Makes the calls at the same time, in many orders. A caller is never held up for as long as a
// step of `sleep:3` takes.
//
// Waiters poll all through such a step, and so long a run only gets about ten orders. A test that
// takes a seed gets about 200.
pub fn together(calls: [Text]) -> List<CommandResult> {
  sim.set_max_delay(100ms)
  together_with([], calls)
}

// Makes the calls at the same time, with each fault of these kinds at each point in turn.
pub fn together_with(faults: [sim.FaultKind], calls: [Text]) -> List<CommandResult> {
  simulate(only: faults, () => tasks.map_index(calls.size, i => run_command(calls[i])))
}

// The longest call that's swept, counting the calls in its build, has fewer than this.
const max_operations = 520

// Runs the test once for each file operation of `call`. It pauses the call just before that, and
// runs `meddle`, which is given the call's process. Returns none if the call had ended by then.
pub fn at_each_operation<T>(call: Str, meddle: concurrent fn(HostProcess) -> T) -> T? {
  operation = each(1..=max_operations)
  caller = start_command(call)
  (exit_code, meddled) =
    sim.pause_at_file_operation(operation, 1m, () => caller.wait_for_exit(1m), _ => meddle(caller))
  expect exit_code is not none
  if operation == max_operations { expect meddled is none }  // So no operation was left out.
  meddled
}

// Kills `call` at each of its file operations. Returns false if it had ended by then.
pub fn kill_at_each_operation(call: Str) -> Bool {
  at_each_operation(call, caller => caller.signal(:kill)) is not none
}

// The contents of the file whose path a successful call printed.
pub fn received(call: CommandResult) -> Text? {
  if call.exit_code != 0 { return none }
  read_file(try call.stdout.strip_suffix("\n"))
}

pub fn path_of(call: CommandResult) -> Text {
  call.stdout.strip_suffix("\n") else panic("the call printed no path")
}

// The record of a finished file's inputs, given the line that a call printed for it.
pub fn record_for(printed: Str) -> Text { "{printed.cut_last('/').0}.inputs" }

// The marks that `mark:` steps have left, in order.
pub fn marks() -> Text { read_file("marks") else "" }

pub fn run_program(name: Str) -> u8 {
  if name == "build-once" { return main.main() }
  run_steps(steps_of(name)) catch e { io.report(99, "steps: {e}") }
}

// Any program but `steps` is a script, which has its steps after its #! line.
fn steps_of(program: Str) -> List<Text> {
  if program == "steps" { return Env.args().map(step => "{step}") }
  io.read_text(system.any_path(program)).lines()[1].words().map(step => "{step}")
}

// A step is a word such as `write:hello`.
fn run_steps(steps: [Text]) -> u8 {
  out: Path = "{Env.get("BUILD_ONCE_OUT") else panic("steps only runs in a build")}"
  var conf = "{Env.get("CONF") else ""}"
  for step in steps {
    (verb, some(value)) = step.cut(':') else panic("a step has a colon")
    match verb {
      "write" => append(out, value)
      "copy" => append(out, io.read_text(system.any_path(value.replace("$CONF", conf))))
      "hand-copy" => {
        conf = scratch_file().display()
        io.save(scratch_file(), io.read("./{value}"))
      }
      "hand-link" => {
        conf = scratch_file().display()
        file_details.make_symlink(system.any_path("/here/{value}"), scratch_file())
      }
      "link" => {
        io.remove("./{value}")
        file_details.make_hard_link(out, "./{value}")
      }
      "mark" => append("marks", value)
      "say" => Console.print(value)
      "sleep" => _ = tasks.sleep(1s * number(value))
      "nap" => _ = tasks.sleep(1ms * number(value))
      "exit" => return u8(number(value))
      "exit-if-marked" => if io.read_text("marks") == value { return 9 }
      "need" => append(out, io.read_text(need(value, conf) else return 1))
      "try" => _ = need(value, conf)
      else => panic("there's no such step")
    }
  }

  0
}

// A `hand` step makes this file, and hands its path down to inner builds as $CONF.
fn scratch_file() -> Path {
  "{Env.get("BUILD_ONCE_TMP") else panic("steps only runs in a build")}/conf"
}

// Asks for another output, whose steps are in the file NAME.steps, and returns its path. Any
// inputs are listed in NAME.inputs.
fn need(name: Str, conf: Str) -> Path? {
  steps = io.read_text("./{name}.steps").words().map(step => "{step}")
  inputs = io.read_text("./{name}.inputs") catch io.Error { reason: :missing, .. } { "" }
  words = "{name} {inputs.replace("$CONF", conf)} -- steps".words().map(word => "{word}")
  options = exec.Start { error: :inherit, env: [exec.Variable { name: "CONF", value: conf }] }
  call = exec.run(exec.any_program("build-once", words + steps), options)
  system.any_path((try call.output_if_ok()).utf8_lossy().trim())
}

fn append(path: Path, text: Str) { file_details.append(path, text, 0o644) }

fn number(text: Str) -> Int { text.to_int() else panic("the step takes a number") }
