import tasks
import server/scenarios { read_file, run_command, start_command, wait, write_file }
import ./scene { at_each_operation, marks, path_of, received, together, with_client, with_tool }

with scenarios

test "however far a build has got, a caller that comes after an edit doesn't get the old version" {
  set_time_limit(120s)
  with_client(() => {
    call = "bundle -- steps need:client"
    started = at_each_operation(call, _ => {
      write_file("in", "new")
      newcomer = start_command(call)
      wait(200ms)
      newcomer
    })

    late = started else return
    if late.wait_for_exit(1m) == 0 {
      expect read_file(late.stdout().trim()) == "new"
    } else {
      expect late.exit_code() == 1 and late.stderr().contains(" changed ")
    }
  })
}

test "callers that find an output out of date together share one build" {
  with_client(() => {
    call = "bundle -- steps mark:x need:client"
    first = run_command(call)
    write_file("in", "new")
    results = together([call, call, call])
    expect received(results[0]) == "new" and results.all(result => result == results[0])
    expect received(first) == "old" and marks() == "xx"
  })
}

test "a call that waits passes on what the build followed, whether or not that failed" {
  with_client(() => {
    write_file("bundle.steps", "need:client sleep:3 exit:{each(0, 7)}")
    for version in ["old", "new"] {
      write_file("in", version)
      results = tasks.map_index(2, i => run_command("site{i} -- steps mark:x try:bundle write:!"))
      expect results.all(result => result.exit_code == 0)
    }

    expect marks() == "xxxx"
  })
}

test "a build that takes over from a killed one starts afresh" {
  with_client(() => {
    call = "bundle -- steps need:client sleep:3"
    builder = start_command(call)
    wait(1s)
    waiter = start_command(call)
    write_file("in", "new")
    wait(1s)
    builder.signal(:kill)
    expect waiter.wait_for_exit(1m) == 0 and read_file(waiter.stdout().trim()) == "new"
  })
}

test "whatever fails, nobody gets another version, and no file that was given out changes" {
  set_time_limit(120s)
  with_client(() => {
    call = "bundle -- steps need:client"
    first = run_command(call)
    write_file("in", "new")
    second = simulate(() => run_command(call))
    if second.exit_code == 0 { expect received(second) == "new" }

    // As in build.tests, the power may be cut as one later call ends, and take its file away.
    var lost = 0
    for version in ["third", "new", "old", "new"] {
      write_file("in", version)
      again = run_command(call)
      expect again.exit_code == 0
      if received(again) is some(contents) { expect contents == version } else { lost += 1 }
    }

    expect lost <= 1 and received(first) == "old"
  })
}

// Each is the input of the output that has its name.
type Source = left | right

// `bundle` asks for the outputs that were chosen last, though that choice isn't an input.
type Step = write(Source, Bool) | choose(left: Bool, right: Bool) | ask(is_fresh: Bool)
type Steps = List<Step> where it.size <= 40

data Finished { path: Text, versions: List<(Source, Text)> }

fn version_of(source: Source) -> Text { read_file(source.name) else panic("it was written") }

test "I get the newest file that fits, or else a new one, as a plain list says" (steps: Steps) {
  with_tool(() => {
    for source in Source.all {
      write_file(source.name, "true")
      write_file("{source.name}.inputs", source.name)
      write_file("{source.name}.steps", "copy:{source.name}")
    }

    var chosen: List<Source> = [:left], model = List<Finished>(), replaced = Set<Text>()
    for step in steps {
      match step {
        :write(source, version) => write_file(source.name, "{version}")
        :choose(left, right) =>
          chosen = Source.all.filter(source => if source is :left { left } else { right })
        :ask(is_fresh) => {
          needs = chosen.map(source => "need:{source.name}").join(" ")
          write_file("bundle.steps", "write: {needs}")
          option = if is_fresh { "--fresh " } else { "" }
          path = path_of(run_command("{option}site -- steps mark:x need:bundle"))
          fitting = model.filter(
            file => not replaced.has(file.path)
              and file.versions.all(((source, version)) => version_of(source) == version)
          )
          if not is_fresh and fitting.last() is some(newest) {
            expect path == newest.path
          } else {
            expect model.all(file => file.path != path)
            if is_fresh { replaced.extend(model.map(file => file.path)) }
            model.push(Finished {
              path,
              versions: chosen.map(source => (source, version_of(source))),
            })
          }
        }
      }
    }

    expect marks().size == model.size
    for file in model {
      expect read_file(file.path) == file.versions.map(((_, version)) => version).join("")
      lines = file.versions.map(((source, version)) => {
        state = if version_of(source) == version { "same" } else { "changed" }
        "{state} /here/{source.name}\n"
      })

      expect run_command("--inputs {file.path}").stdout == lines.join("")
    }
  })
}
