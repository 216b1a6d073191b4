// Works out which build this call is part of, if any.
//
// A command's variables say so, but something like `env -i` may clear them. So a builder also notes
// which process it is, since it's an ancestor of all that its command starts.
import io
import unix
import ./request { Name }
import ./store { Store }

// `identity` has the start time as well as the ID, which the system may use again.
data Relative { identity: Text, parent: Int }

pub fn note_builder(store: Store, name: Name) {
  me = look_up(Process.pid()) else return
  io.save(store.builder_note(name), me.identity, durable: false)
}

pub fn enclosing_build(store: Store) -> Text? {
  claim if succeeds {
    any Env.get(variable) returned value {
      variable == "BUILD_ONCE_PARENT"
        and if value is some(name) and not name.is_empty() { result == "{name}" }
    }
  }

  // No output has an empty name, so that's a variable that has been cleared.
  if Env.get("BUILD_ONCE_PARENT") is some(name) and not name.is_empty() { return "{name}" }

  var names_by_builder = Map<Text, Text>()
  for name in store.names_with_drafts() {
    identity = io.read_text(store.builder_note(name)) catch io.Error { reason: :missing, .. } {
      continue
    }

    names_by_builder[identity] = name
  }

  var pid = Process.pid()
  while look_up(pid) is some(relative) {
    if names_by_builder.get(relative.identity) is some(name) { return name }
    pid = relative.parent
  }

  none
}

// Any failure means that the process can't be seen. It may be hidden, as another user's, and one
// that ends during the read gives an error that has no reason of its own.
fn look_up(pid: Int) -> Relative? {
  stat = io.read("/proc/{pid}/stat") catch _ { return none }
  parse_stat(pid, stat.utf8_lossy())
}

// See proc_pid_stat(5). The program's name is in parentheses, and may have any character in it.
fn parse_stat(pid: Int, stat: Str) -> Relative? {
  fields = (try stat.cut_last(')').1).words().list()
  (parent, start_time) = (try fields.get(1), try fields.get(19))
  Relative { identity: "{pid} {start_time}", parent: try parent.to_int() }
}

expect parse_stat(7, "7 (a) 1 b) S 5 7 7 0 -1 4194304 90 0 0 0 0 0 0 0 20 0 1 0 8142 2654208 230\n")
  == Relative { identity: "7 8142", parent: 5 }
