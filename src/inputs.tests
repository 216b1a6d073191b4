import file_details
import io
import system
import server/scenarios {
  CommandResult, main_host, remove_file, run_command, start_command, wait, write_file,
}
import ./scene { at_each_operation, marks, received, with_tool }

with scenarios

test "an output follows the contents of its input" {
  with_tool(() => {
    for contents in ["old", "new", "new", "old"] {
      write_file("in", contents)
      expect received(run_command("a in -- steps mark:x copy:in")) == contents
    }

    expect marks() == "xx"
  })
}

test "two spellings of an input's path share an output" {
  with_tool(() => {
    expect run_command("a in -- steps copy:in") == run_command("a ./in -- steps copy:in")
  })
}

test "an input that can't be read is refused before the command runs" {
  with_tool(() => {
    expect run_command("a in nope -- steps mark:x")
      == CommandResult { exit_code: 2, stderr: "build-once: \"nope\": no such file or folder\n" }
    expect run_command("a . -- steps mark:x").exit_code == 2
    expect marks() == ""
  })
}

type Meddling = edit_it | edit_and_restore | remove_it

test "an output whose input changed during the build is given to nobody" {
  with_tool(() => {
    call = "a in -- steps sleep:2 copy:in sleep:2"
    builder = start_command(call)
    wait(1s)
    meddling = each(Meddling.all)
    if meddling is :remove_it {
      wait(2s)
      remove_file("in")
    } else {
      write_file("in", "new")
    }

    if meddling is :edit_and_restore {
      wait(2s)
      write_file("in", "old")
    }

    expect builder.wait_for_exit(1m) == 1 and builder.stdout() == ""
    expect builder.stderr() == "build-once: a failed: the input in changed during the build\n"

    write_file("in", "old")
    expect received(run_command(call)) == "old"
  })
}

test "each of several inputs counts, before a build and during it" {
  with_tool(() => {
    for name in ["x", "y", "z"] { write_file(name, "-") }
    call = "a x y z -- steps copy:x copy:y copy:z sleep:2"
    expect received(run_command(call)) == "---"

    (edited, expected) = each(("x", "+--"), ("y", "-+-"), ("z", "--+"))
    write_file(edited, "?")
    builder = start_command(call)
    wait(1s)
    write_file(edited, "+")
    expect builder.wait_for_exit(1m) == 1
    expect builder.stderr() == "build-once: a failed: the input {edited} changed during the build\n"
    expect received(run_command(call)) == expected
  })
}

test "whenever an input is edited, each output is kept under the contents that it came from" {
  set_time_limit(120s)
  with_tool(() => {
    call = "a in -- steps copy:in"
    _ = at_each_operation(call, _ => write_file("in", "new"))

    for contents in ["old", "new"] {
      write_file("in", contents)
      expect received(run_command(call)) == contents
    }
  })
}

fn move(from: Str, to: Str) {
  main_host().run_function(() => io.rename(system.any_path(from), system.any_path(to)))
}

// Ways to spell one input, each with the names that are looked up on the way to it.
const routes: List<(Text, List<Text>)> = [
  ("top/mid/f", ["top", "top/mid", "top/mid/f"]),
  ("/here/top/mid/f", ["top", "top/mid", "top/mid/f"]),
  ("side/../top/mid/f", ["side", "top", "top/mid", "top/mid/f"]),
  ("side/near/f", ["side", "side/near", "top", "top/mid", "top/mid/f"]),
]

test "a build fails just if a name on the way to its input was away for a while" {
  with_tool(() => {
    for path in ["top/mid/f", "top/mid/g", "top/other/f", "side/f"] { write_file(path, "old") }
    main_host().run_function(() => file_details.make_symlink("../top/mid", "side/near"))
    (input, on_the_way) = each(routes)
    moved = each("top", "top/mid", "top/mid/f", "top/mid/g", "top/other", "side", "side/near")

    builder = start_command("a in {input} -- steps write:done sleep:3")
    wait(1s)
    move(moved, "away")
    wait(1s)
    move("away", moved)

    // A folder's own times can't tell a move from this.
    for folder in ["top", "top/mid", "side"] { write_file("{folder}/new", "") }

    if on_the_way.has(moved) {
      expect builder.wait_for_exit(1m) == 1 and builder.stdout() == ""
      expect builder.stderr()
        == "build-once: a failed: the input {input} changed during the build\n"
    } else {
      expect builder.wait_for_exit(1m) == 0 and builder.stderr() == ""
    }
  })
}

test "a build that can't watch its input says so, and still compares it" {
  with_tool(() => {
    main_host().edit_disk(disk => { disk.max_watches = each(0, 1, 2) })
    warning = "build-once: can't watch the inputs' folders, so a swap that's undone may be missed\n"
    call = run_command("a in -- steps copy:in")
    expect received(call) == "old" and call.stderr == warning

    builder = start_command("a in -- steps copy:in sleep:2")
    wait(1s)
    write_file("in", "new")
    expect builder.wait_for_exit(1m) == 1
  })
}
