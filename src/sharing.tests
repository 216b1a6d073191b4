// Several callers at once.
import sim
import tasks
import unix
import server/scenarios {
  CommandResult, current_failure, process_with_pid, run_command, start_command, wait, write_file,
}
import ./main
import ./scene { marks, received, together, together_with, with_tool }

with scenarios

test "callers that come together share one build" {
  with_tool(() => {
    call = "a in -- steps mark:x copy:in write:er"
    results = together([call, call, call])
    expect received(results[0]) == "older" and results.all(result => result == results[0])
    expect marks() == "x"
  })
}

test "a failed build is reported to all its waiters" (_seed: sim.Seed) {
  with_tool(() => {
    call = "a -- steps mark:x say:oops sleep:3 exit:7"
    for result in together([call, call, call]) {
      expect result == CommandResult {
        exit_code: 1,
        stderr: "oops\nbuild-once: a failed: the command exited with 7\n",
      }
    }

    expect marks() == "x"
  })
}

test "a waiter waits quietly for as long as the build takes" {
  with_tool(() => {
    call = "a -- steps mark:x sleep:4000 write:done"
    results = tasks.map_index(2, _ => run_command(call))
    expect results.all(result => received(result) == "done" and result.stderr == "")
    expect marks() == "x"
  })
}

test "callers with different commands take turns, and each gets its own outcome" (_seed: sim.Seed) {
  with_tool(() => {
    (good, bad) =
      ("a -- steps mark:[ write:good sleep:3 mark:]", "a -- steps mark:[ sleep:3 mark:] exit:7")
    results = together([good, bad, good, bad])
    expect results.map(result => result.exit_code) == [0, 1, 0, 1]
    expect received(results[0]) == "good" and results[2] == results[0]
    expect marks() == "[][]"
  })
}

test "different outputs are built side by side" {
  with_tool(() => {
    _ = together(["a -- steps mark:[ sleep:3 mark:]", "b -- steps mark:[ sleep:3 mark:]"])
    expect marks() == "[[]]"
  })
}

test "a caller that comes after an edit gets the new contents, and those before it get the error" {
  with_tool(() => {
    call = "a in -- steps copy:in sleep:10"
    early = [start_command(call), start_command(call)]
    wait(1s)
    write_file("in", "new")
    expect received(run_command(call)) == "new"
    for caller in early {
      expect caller.wait_for_exit(1m) == 1
      expect caller.stderr() == "build-once: a failed: the input in changed during the build\n"
    }
  })
}

test "a caller whose input is edited while it waits for its turn doesn't run its command" {
  with_tool(() => {
    _ = start_command("a -- steps sleep:10 write:other")
    wait(1s)
    caller = start_command("a in -- steps mark:x copy:in")
    wait(1s)
    write_file("in", "new")
    expect caller.wait_for_exit(1m) == 1 and marks() == ""
    expect caller.stderr() == "build-once: a failed: an input changed before the build\n"
  })
}

// Starts a builder and three waiters, and kills the builder in the middle of its `sleep:3`.
fn survivors_of_a_kill(call: Str) -> List<CommandResult> {
  sim.set_max_delay(100ms)
  builder = start_command(call)
  wait(1s)
  (_, results) = simulate(
    only: [],
    () => tasks.all(
      () => {
        wait(1500ms)
        builder.signal(:kill)
      },
      () => tasks.map_index(3, _ => run_command(call)),
    ),
  )
  results
}

test "exactly one waiter replaces a killed builder, and starts from nothing" (_seed: sim.Seed) {
  with_tool(() => {
    results = survivors_of_a_kill("a -- steps mark:[ write:first sleep:3 write:second mark:]")
    expect results.all(result => received(result) == "firstsecond")
    expect marks() == "[[]"
  })
}

test "a replacement that fails before the other waiters wake isn't replaced in turn" (
  _seed: sim.Seed,
) {
  with_tool(() => {
    results = survivors_of_a_kill("a -- steps mark:x exit-if-marked:xx sleep:3")
    expect results.all(
      result => result.stderr == "build-once: a failed: the command exited with 9\n"
    )
    expect marks() == "xx"
  })
}

test "whichever operation fails, nobody waits forever or gets a part of the output" {
  with_tool(() => {
    call = "a in -- steps copy:in nap:20 write:er"
    results = together_with([:error], [call, call])
    for result in results {
      expect received(result) == "older"
        or (Sim.has_faults() and result.exit_code is 1 | 2 and result.stdout == "")
    }
  })
}

// The process of each command that has started, and of its builder.
port Commands {
  add(command: Int, builder: Int)
}

// The test reads the list of calls, which has even one that was cut short by a kill.
shared type NoList {}

NoList is Commands {
  fn add(self, _command: Int, _builder: Int) {}
}

fn was_killed(pid: Int) -> Bool { process_with_pid(pid).exit_code() == 137 }

test "whichever process is killed, and whenever, the callers that are left get an answer"
    with Commands = NoList {} {
  scenarios.run(
    main.main,
    autostart: false,
    other_programs: name => {
      Commands.add(Process.pid(), Process.identity().parent)
      scene.run_program(name)
    },
    () => {
      call = "a -- steps mark:x write:first nap:20 write:second"
      results = together_with([:process_crash], [call, call, call])

      // `current_failure` names only the first victim. If there are three, which takes `--for`, a
      // builder may be the last, after it has reported its command's death.
      command_was_killed = (current_failure() is some(:process_crash(process))
          and not process.words().has("--"))
        or Commands.add.calls.any(
          added => was_killed(added.args.command)
            and (not was_killed(added.args.builder) or Sim.fault_count() >= 3)
        )
      for result in results {
        expect received(result) == "firstsecond"
          or result.exit_code == 137
          or (command_was_killed
            and result.stderr == "build-once: a failed: the command was killed by signal 9\n")
      }

      // The command only runs again in place of a build that was killed.
      if not command_was_killed {
        expect marks().size <= 1 + results.count(result => result.exit_code == 137)
      }
    },
  )
}
