// One caller at a time.
import server/scenarios { CommandResult, run_command }
import ./scene { marks, received, with_tool }

with scenarios

test "an output is built once, and then reused" {
  with_tool(() => {
    first = run_command("a.txt -- steps mark:x write:hello")
    expect received(first) == "hello" and first.stdout.ends_with("/a.txt\n")
    expect run_command("a.txt -- steps mark:x write:hello") == first
    expect marks() == "x"
  })
}

test "another command gets another file, and leaves the first as it was" {
  with_tool(() => {
    first = run_command("a -- steps write:one")
    expect received(run_command("a -- steps write:two")) == "two"
    expect received(first) == "one"
  })
}

test "what the command prints goes to standard error" {
  with_tool(() => {
    call = run_command("a -- steps say:working write:hello")
    expect call.stderr == "working\n" and received(call) == "hello"
  })
}

test "a command that fails gives its error, and the next caller tries again" {
  with_tool(() => {
    for _ in 0..2 {
      expect run_command("a -- steps mark:x write:half say:oops exit:7") == CommandResult {
        exit_code: 1,
        stderr: "oops\nbuild-once: a failed: the command exited with 7\n",
      }
    }

    expect marks() == "xx"
  })
}

test "a command that writes nothing has failed" {
  with_tool(() => {
    expect run_command("a -- steps") == CommandResult {
      exit_code: 1,
      stderr: "build-once: a failed: the command didn't write a regular file at $BUILD_ONCE_OUT\n",
    }
  })
}

test "whatever fails, no caller gets a part of the output" {
  with_tool(() => {
    call = "a -- steps write:first write:second" + each("", " link:other")
    first = simulate(() => run_command(call))
    if first.exit_code == 0 { expect received(first) == "firstsecond" }

    // After a kill or a failed sync, the simulation may cut the power as one later call ends. That
    // can take the whole output away, which is harmless, since the next call builds it again.
    later = List.filled_by(2, _ => {
      again = run_command(call)
      expect again.exit_code == 0
      received(again)
    })

    expect later.filter_map(contents => contents) is ["firstsecond"]
      | ["firstsecond", "firstsecond"]
  })
}
