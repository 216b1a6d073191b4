// Builds that ask for other outputs.
import tasks
import server/scenarios { CommandResult, current_failure, read_file, run_command, write_file }
import ./scene { marks, received, together, together_with, with_tool }

with scenarios

// Each rule is a name and its steps, as in "a: write:x need:b".
fn with_rules(rules: [Str], scene: fn()) {
  with_tool(() => {
    for rule in rules {
      (name, some(steps)) = rule.cut(':') else panic("a rule has a colon")
      write_file("{name}.steps", steps)
    }

    scene()
  })
}

// The command line that builds `name` by its rule.
fn call_for(name: Str) -> Text {
  "{name} -- steps {read_file("{name}.steps") else panic("it has a rule")}"
}

fn calls_for(names: [Str]) -> List<Text> { names.map(name => call_for(name)) }

fn ask(name: Str) -> CommandResult { run_command(call_for(name)) }

test "builds that need the same output share it, and none is refused" {
  with_rules(
    ["a: need:b need:c", "b: write:b need:d", "c: write:c need:d", "d: mark:x write:d"],
    () => {
      expect together(calls_for(["a", "c", "d"])).map(received) == ["bdcd", "cd", "d"]
      expect marks() == "x"
    },
  )
}

test "a circle within one script is refused and described" {
  with_rules(["a: need:b", "b: need:c", "c: need:a"], () => {
    expect ask("a") == CommandResult {
      exit_code: 1,
      stderr: """
        build-once: circular wait: c -> a -> b -> c
        build-once: c failed: the command exited with 1
        build-once: b failed: the command exited with 1
        build-once: a failed: the command exited with 1

        """,
    }
  })
}

test "a build that asks for its own name is refused, whatever the command" {
  with_rules(["a: write:x"], () => {
    expect run_command("a -- steps need:a").stderr
      .starts_with("build-once: circular wait: a -> a\n")
  })
}

test "of two scripts that would wait for each other, one is refused, and both see why" {
  with_rules(["a: sleep:2 need:b", "b: sleep:2 need:a"], () => {
    results = together(calls_for(["a", "b"]))
    expect results.all(result => result.exit_code == 1)
    [told_a, told_b] = results.map(result => "{result.stderr.cut('\n').0}") else panic("two asked")
    expect told_a == told_b
    expect told_a is "build-once: circular wait: a -> b -> a"
      | "build-once: circular wait: b -> a -> b"
  })
}

test "a wait still counts while its caller is waiting for its turn at the name" {
  // b asks for an `a` that nobody is building, and so leads that round. But another `a` has the
  // name.
  with_rules(["a: write:a", "b: sleep:1 need:a"], () => {
    (other_a, b) = tasks.all(() => run_command("a -- steps sleep:2 need:b"), () => ask("b"))
    expect other_a.stderr.starts_with("build-once: circular wait: a -> b -> a\n")
    expect received(b) == "a"
  })
}

test "however the callers of a circle arrive, each of them is told of it" {
  with_rules(["a: need:b", "b: need:c", "c: need:a"], () => {
    for result in together(calls_for(["a", "b", "c"])) {
      expect result.exit_code == 1 and result.stderr.starts_with("build-once: circular wait: ")
    }
  })
}

// Kills each process in turn at each of its steps. A run fails if any other then waits forever.
fn ask_during_kills(names: [Str]) -> List<CommandResult> {
  together_with([:process_crash], calls_for(names))
}

test "whichever process of a circle is killed, the others don't wait forever" {
  with_rules(["a: nap:20 need:b", "b: nap:20 need:a"], () => {
    for result in ask_during_kills(["a", "b", "b"]) {
      expect result.exit_code is 1 | 137 and result.stdout == ""
    }

    // No wait is left on record, so they can be built in either direction.
    (outer, inner) = each(("a", "b"), ("b", "a"))
    write_file("{inner}.steps", "write:x")
    expect received(ask(outer)) == "x"
  })
}

test "whichever process of a nested build is killed, nobody is refused or gets a part" {
  with_rules(["a: write:a need:b", "b: write:b nap:20 write:c"], () => {
    expected = ["abc", "abc", "bc"]
    for i, result in ask_during_kills(["a", "a", "b"]) {
      expect not result.stderr.contains("circular")
      expect received(result) == expected[i]
        or result.exit_code == 137
        or (current_failure() is not none and result.exit_code == 1 and result.stdout == "")
    }

    expect received(ask("a")) == "abc"
  })
}
