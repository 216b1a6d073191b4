// The user's own files in the store.
import io
import sim
import server/scenarios { read_file, run_command, start_command, write_file }
import ./scene { received, with_tool }

with scenarios

const max_operations = 300

test "whenever a build is killed, the next leaves my folder as it was, even if that's empty" {
  set_time_limit(120s)
  with_tool(() => {
    mine: List<Text> = each(["notes.txt"], [])
    io.make_folders("work/report")
    for name in mine { write_file("work/report/{name}", "mine") }

    call = "BUILD_ONCE_DIR=. report -- steps write:whole"
    operation = each(1..=max_operations)
    builder = start_command(call)
    (_, killed) = sim.pause_at_file_operation(
      operation,
      1m,
      () => builder.wait_for_exit(1m),
      _ => builder.signal(:kill),
    )

    if killed is none { return }
    expect operation < max_operations  // So no operation was left out.

    expect received(run_command("BUILD_ONCE_DIR=. report -- steps write:other")) == "other"
    expect io.list_names("work/report") == mine
    expect mine.all(name => read_file("work/report/{name}") == "mine")
  })
}
