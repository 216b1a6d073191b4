import sim
import server/scenarios { run_command, start_command, wait, write_file, read_file }
import ./scene { with_tool }

with scenarios

// In `scene`, the step `need:client` gives the contents of the file `in`.
fn with_client(scene: fn()) {
  with_tool(() => {
    write_file("client.inputs", "in")
    write_file("client.steps", "copy:in")
    scene()
  })
}

const max_operations = 520

test "however far a build has got, a caller that comes after an edit doesn't get the old version" {
  set_time_limit(120s)
  with_client(() => {
    call = "bundle -- steps need:client"
    operation = each(1..=max_operations)
    (_, started) = sim.pause_at_file_operation(
      operation,
      1m,
      () => run_command(call),
      _ => {
        write_file("in", "new")
        newcomer = start_command(call)
        wait(200ms)
        newcomer
      },
    )

    late = started else return
    expect operation < max_operations  // So no operation was left out.
    if late.wait_for_exit(1m) == 0 {
      expect read_file(late.stdout().trim()) == "new"
    } else {
      expect late.exit_code() == 1 and late.stderr().contains(" changed ")
    }
  })
}
