// Which file a caller gets if it names its program by a path.
import file_details
import io
import system
import server/scenarios { main_host, read_file, run_command, start_command, wait, write_file }
import ./scene { marks, received, with_tool }

with scenarios

fn script(path: Str, steps: Str) { write_file(path, "#!steps\n{steps}") }

fn point(link: Str, target: Str) {
  main_host().run_function(() => {
    io.remove(system.any_path(link))
    file_details.make_symlink(system.any_path(target), system.any_path(link))
  })
}

// The link ./gen leads to each program in turn, as that word would from different folders.
test "whatever I list, I get the file that my own program makes" {
  with_tool(() => {
    programs = ["x/gen", "y/gen", "other"]
    listed = each(
      "",
      "in",
      "gen",
      "gen in",
      "x/gen",
      "y/gen in",
      "other in",
      "x/gen y/gen",
      "y/gen x/gen other",
      "other x/gen in",
      "x/gen other x/gen",
    )
    for version in ["old", "new"] {
      for program in programs { script(program, "mark:x write:{version}-{program}") }
      for _ in 0..2 {
        for program in programs {
          point("gen", program)
          expect received(run_command("a {listed} -- ./gen")) == "{version}-{program}"
        }
      }
    }

    expect marks().size == 6
  })
}

test "a build fails if its program's path led elsewhere for a while, however that's listed" {
  with_tool(() => {
    for program in ["mine", "other"] { script(program, "sleep:3 write:{program}") }
    point("gen", "mine")
    builder = start_command("a {each("", "in", "mine", "mine other")} -- ./gen")
    for program in ["other", "mine"] {
      wait(1s)
      point("gen", program)
    }

    expect builder.wait_for_exit(1m) == 1 and builder.stdout() == ""
    expect builder.stderr() == "build-once: a failed: the input ./gen changed during the build\n"
  })
}

test "a program that's listed already adds nothing, however it's spelled" {
  with_tool(() => {
    script("x/gen", "mark:x write:made")
    point("gen", "x/gen")
    word = each("./gen", "x/gen", "/here/x/../gen")
    first = run_command("a in -- {word}")
    for spelling in ["gen", "./gen", "x/gen", "/here/x/gen", "x/../gen"] {
      expect run_command("a in {spelling} -- {word}") == first
    }

    expect received(first) == "made" and marks() == "x"
  })
}

// The keys are from the version in which a program had to be listed.
const earlier_keys: List<(Text, Text)> = [
  ("in -- steps write:made", "aca2a62102e41c2828631356bef9d818b19037ba46c278a4f8734a7601c57a40"),
  ("in gen -- ./gen", "fc8c473394533a557a2e5823a1bbb23509e6b6517c247e8c56a69c31674aa316"),
  ("other in -- ./gen", "0e8156a4c2e87fc856f92f1a0e4765939f2cb28e8710dec499c3e9b201edb78b"),
  ("x/gen other in -- x/gen", "ef9cf690df81164838cce5d9873bb7b8ae3df83cbb4d76b7f7987ad71a3968a0"),
  ("x/gen y/gen -- x/gen", "c23202b8985ed9d78391b4b6ac7906f491ccbe327998ae621dca423070ce1150"),
]

test "a file that an older version finished stays, and isn't given out" {
  with_tool(() => {
    for program in ["x/gen", "y/gen", "other"] { script(program, "write:made") }
    point("gen", "other")
    (call, earlier_key) = each(earlier_keys)
    earlier_path = ".build-once/done/{earlier_key}/a"
    write_file(earlier_path, "earlier")
    answer = run_command("a {call}")
    expect received(answer) == "made" and read_file(earlier_path) == "earlier"
    expect run_command("--inputs {earlier_path}").exit_code == 2

    // With another key, a call never shares a round with that version either.
    expect not answer.stdout.contains(earlier_key)
  })
}
