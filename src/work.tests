// The user's own files in the store.
import io
import server/scenarios { read_file, run_command, write_file }
import ./scene { kill_at_each_operation, received, with_tool }

with scenarios

test "whenever a build is killed, the next leaves my folder as it was, even if that's empty" {
  set_time_limit(120s)
  with_tool(() => {
    mine: List<Text> = each(["notes.txt"], [])
    io.make_folders("work/report")
    for name in mine { write_file("work/report/{name}", "mine") }

    if not kill_at_each_operation("BUILD_ONCE_DIR=. report -- steps write:whole") { return }

    expect received(run_command("BUILD_ONCE_DIR=. report -- steps write:other")) == "other"
    expect io.list_names("work/report") == mine
    expect mine.all(name => read_file("work/report/{name}") == "mine")
  })
}
