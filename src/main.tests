import server/scenarios { CommandResult, run_command }
import ./scene { received, with_tool }

with scenarios

test "a wrong command line exits with 2" {
  with_tool(() => {
    expect run_command("a steps") == CommandResult {
      exit_code: 2,
      stderr: "build-once: a command is needed, after -- (see --help)\n",
    }

    help = run_command("--help").stdout
    expect help.starts_with("usage: build-once NAME")
    expect help.contains("--inputs PATH") and help.contains("$BUILD_ONCE_TMP")
    expect help.contains("--fresh NAME")
  })
}

test "BUILD_ONCE_DIR chooses where outputs are kept" {
  with_tool(() => {
    call = run_command("BUILD_ONCE_DIR=cache/here a -- steps write:hello")
    expect call.stdout.contains("/cache/here/done/") and received(call) == "hello"
  })
}
