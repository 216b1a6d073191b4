// Fresh builds, among other callers, kills and faults.
import sim
import tasks
import server/scenarios {
  CommandResult, HostProcess, read_file, remove_file, run_command, start_command, wait, write_file,
}
import ./scene {
  at_each_operation, kill_at_each_operation, marks, received, record_for, together, with_client,
  with_tool,
}

with scenarios

// Its file has an x for each time that the command has run.
const counting = "a -- steps mark:x copy:marks"

test "fresh calls that come together share one outcome" (_seed: sim.Seed, is_broken: Bool) {
  with_tool(() => {
    call = "{counting} sleep:3" + if is_broken { " exit-if-marked:xx" } else { "" }
    earlier = run_command(call)
    results = together(List.filled(3, "--fresh {call}"))
    expect results.all(result => result == results[0])
    if is_broken {
      expect results[0] == CommandResult {
        exit_code: 1,
        stderr: "build-once: a failed: the command exited with 9\n",
      }

      expect run_command(call) == earlier
    } else {
      expect received(results[0]) == "xx" and run_command(call) == results[0]
    }

    expect received(earlier) == "x" and marks() == "xx"
  })
}

test "if no file fits, a fresh call and a plain one share a build, whichever comes first" {
  with_tool(() => {
    call = "{counting} sleep:3"
    (first, second) = each(("--fresh ", ""), ("", "--fresh "))
    builder = start_command("{first}{call}")
    wait(1s)
    waiter = run_command("{second}{call}")
    expect builder.wait_for_exit(1m) == 0 and builder.stdout() == waiter.stdout and marks() == "x"
  })
}

test "a plain call gets the earlier file at once during a fresh build" {
  with_tool(() => {
    call = "{counting} sleep:3"
    earlier = run_command(call)
    builder = start_command("--fresh {call}")
    wait(1s)
    expect run_command(call) == earlier and builder.exit_code() is none
  })
}

test "however far a build has got, a fresh call doesn't get a file that was finished before it" {
  set_time_limit(120s)
  with_tool(() => {
    is_killed = each(false, true)
    started = at_each_operation(counting, builder => {
      // A plain call only ends now if a file is finished.
      plain = start_command(counting)
      wait(200ms)
      finished = plain.stdout()
      fresh = start_command("--fresh {counting}")
      wait(200ms)
      if is_killed { builder.signal(:kill) }
      (finished, fresh)
    })

    (finished, fresh) = started else return
    expect fresh.wait_for_exit(1m) == 0 and fresh.stdout() != finished
  })
}

test "whenever a fresh build is killed, I still have a file, and later fresh calls share a build" {
  set_time_limit(120s)
  with_tool(() => {
    call = "{counting} nap:100"
    earlier = run_command(call)
    if not kill_at_each_operation("--fresh {call}") { return }

    runs = marks()
    kept = run_command(call)
    expect marks() == runs and (kept == earlier or received(kept) == "xx")

    results = tasks.map_index(2, _ => run_command("--fresh {call}"))
    expect received(results[0]) == "{runs}x" and results[1] == results[0]
    expect received(earlier) == "x"
  })
}

// A call that gave no path may have been killed, or unable to print, after its build had succeeded.
fn may_have_published(call: CommandResult) -> Bool {
  match call.exit_code {
    1 => call.stderr.contains("can't withdraw the new file")
    2 => call.stderr.contains("standard output")
    else => true
  }
}

test "whatever fails in a fresh build, I keep the earlier file unless I have the whole new one" {
  set_time_limit(120s)
  with_tool(() => {
    is_broken = each(false, true)
    call = "{counting} say:ran" + if is_broken { " exit-if-marked:xx" } else { "" }
    earlier = run_command(call)
    fresh = simulate(() => run_command("--fresh {call}"))

    for _ in 0..2 {
      later = run_command(call)
      expect later.exit_code == 0 and later.stderr == ""
      if fresh.exit_code == 0 {
        expect not is_broken and later.stdout == fresh.stdout and received(later) == "xx"
      } else if later.stdout != earlier.stdout {
        expect not is_broken and may_have_published(fresh)

        // As in build.tests, the power may be cut as a later call ends, and take the new file away.
        match received(later) {
          some(contents) => expect contents == "xx"
          none => expect run_command(call).stdout == earlier.stdout
        }
      }
    }

    expect received(earlier) == "x"
  })
}

// How a fresh call comes by its file.
type Way = alone | as_builder | as_waiter | after_kill

// What then happens to that file's record.
type Fate = kept | removed | emptied

test "however a fresh call gets its file, no earlier one comes back while that's in the store" {
  with_client(() => {
    call = "bundle -- steps need:client sleep:3"
    versions: List<Text> = ["1", "2"]
    earlier = versions.map(version => {
      write_file("in", version)
      run_command(call).stdout
    })

    write_file("in", each("2", "3"))
    way = each(Way.all)
    first = start_command(if way is :as_waiter { call } else { "--fresh {call}" })
    wait(1s)
    others: List<HostProcess> = match way {
      :alone => []
      :as_builder => [start_command(call)]
      :as_waiter => [start_command("--fresh {call}")]
      :after_kill => [start_command(call), start_command("--fresh {call}")]
    }

    wait(1s)
    if way is :after_kill { first.signal(:kill) }
    for caller in others { expect caller.wait_for_exit(1m) == 0 }
    asker = if way is :alone | :as_builder { first } else { others[others.size - 1] }
    expect asker.wait_for_exit(1m) == 0

    record = record_for(asker.stdout())
    match each(Fate.all) {
      :kept => {}
      :removed => remove_file(record)
      :emptied => write_file(record, "")
    }

    for version in versions {
      write_file("in", version)
      later = run_command(call)
      expect received(later) == version and not earlier.has(later.stdout)
    }
  })
}

test "a fresh build that's killed replaces the files for other versions just if its own arrived" {
  set_time_limit(120s)
  with_client(() => {
    call = "bundle -- steps mark:x need:client"
    earlier = run_command(call)
    write_file("in", "new")
    expect received(run_command("client in -- steps copy:in")) == "new"

    if not kill_at_each_operation("--fresh {call}") { return }

    // If this has to build, the fresh file never arrived, and this one mustn't be taken for it.
    runs = marks()
    expect received(run_command(call)) == "new"
    has_arrived = marks() == runs
    write_file("in", "old")
    expect (run_command(call) == earlier) == not has_arrived
  })
}
