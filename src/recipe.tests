// Which file a caller gets if it names its program by a path.
import file_details
import io
import system
import server/scenarios { main_host, run_command, start_command, wait, write_file }
import ./scene { marks, received, with_tool }

with scenarios

fn script(path: Str, steps: Str) { write_file(path, "#!steps\n{steps}") }

fn point(link: Str, target: Str) {
  main_host().run_function(() => {
    io.remove(system.any_path(link))
    file_details.make_symlink(system.any_path(target), system.any_path(link))
  })
}

// The link ./gen leads to each program in turn, as that word would from different folders.
test "whatever I list, I get the file that my own program makes" {
  with_tool(() => {
    programs = ["x/gen", "y/gen", "other"]
    listed = each(
      "",
      "in",
      "gen",
      "gen in",
      "x/gen",
      "y/gen in",
      "other in",
      "x/gen y/gen",
      "y/gen x/gen other",
      "other x/gen in",
      "x/gen other x/gen",
    )
    for version in ["old", "new"] {
      for program in programs { script(program, "mark:x write:{version}-{program}") }
      for _ in 0..2 {
        for program in programs {
          point("gen", program)
          expect received(run_command("a {listed} -- ./gen")) == "{version}-{program}"
        }
      }
    }

    expect marks().size == 6
  })
}

test "a build fails if its program's path led elsewhere for a while, however that's listed" {
  with_tool(() => {
    for program in ["mine", "other"] { script(program, "sleep:3 write:{program}") }
    point("gen", "mine")
    builder = start_command("a {each("", "in", "mine", "mine other")} -- ./gen")
    for program in ["other", "mine"] {
      wait(1s)
      point("gen", program)
    }

    expect builder.wait_for_exit(1m) == 1 and builder.stdout() == ""
    expect builder.stderr() == "build-once: a failed: the input ./gen changed during the build\n"
  })
}
