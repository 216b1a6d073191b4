// Works out which build this call is part of, if any.
//
// A command's variables say so, but a script may clear them, or restore those of another build. So
// they only count when the system can't tell. A command inherits the lock on its output's name, and
// since that may be closed, its builder also notes which process it is.
import io
import system
import unix
import ./command
import ./locks { Build, build_locked_by, is_name_locked }
import ./request { Name }
import ./store { Store }
import ./work { WorkArea }

// `identity` has the start time as well as the ID, which the system may use again.
data Relative { pid: Int, identity: Text, parent: Int }

pub fn note_builder(area: WorkArea) {
  me = look_up(Process.pid()) else return
  area.write_note(:builder, me.identity)
}

// Returns the build that the system shows to have started this call, whichever store that's in.
pub fn starting_build() -> Build? {
  if inherited_lock() is some(build) { return build }
  for relative in lineage() {
    found = run_by(relative) else lock_at("{relative.pid}", command.lock_descriptor)
    if found is not none { return found }
  }

  none
}

// `store` has to be that of the `starting_build`, if there is one.
pub fn enclosing_build(store: Store) -> Text? {
  // A call is only taken to be outside every build if nothing says otherwise.
  claim if succeeds and result is none {
    inherited_lock() returned none
      and nearest_builder(store) returned none
      and named_by_variable(store) returned none
  }

  claim if succeeds and result is some(name) {
    (last inherited_lock() returned some(build) and build.name == name)
      or nearest_builder(store) returned some(name)
      or named_by_variable(store) returned some(name)
  }

  // The variable never overrules the system.
  claim before named_by_variable(_) {
    inherited_lock() returned none and nearest_builder(store) returned none
  }

  inherited_lock()?.name else nearest_builder(store) else named_by_variable(store)
}

// This works even for a process that has outlived its builder.
fn inherited_lock() -> Build? { lock_at("self", command.lock_descriptor) }

// The descriptor may be closed or hidden, or be anything at all that a script has opened.
fn lock_at(process: Str, descriptor: Int) -> Build? {
  path = system.any_path("/proc/{process}/fd/{descriptor}")
  build_locked_by(io.real_path(path)) catch _ { none }
}

// Returns the build that `relative` is the builder of. A command may have closed its lock, and only
// root can see the one that its tracker has. But the builder has it open too, under some number.
fn run_by(relative: Relative) -> Build? {
  // Other programs may have a great many descriptors, and few have a `--` on their command line.
  words = io.read("/proc/{relative.pid}/cmdline") catch _ { return none }
  if not words.contains("\u{0}--\u{0}") { return none }

  descriptors = io.list_names("/proc/{relative.pid}/fd") catch _ { return none }
  for descriptor in descriptors.filter_map(name => name.to_int()) {
    build = lock_at("{relative.pid}", descriptor) else continue
    if builder_of(WorkArea { store: build.store, name: build.name }) == relative.identity {
      return build
    }
  }

  none
}

// A file that can't be read may be the user's, which mustn't stop the calls for other names.
fn builder_of(area: WorkArea) -> Text? {
  area.read_note(:builder) catch io.Error { reason: :denied, .. } { return none }
}

// For a call that a server makes for a build, or one that can't see /proc.
fn named_by_variable(store: Store) -> Text? {
  // It's believed just if that name is being built, since it may be left over from an old build.
  claim if succeeds {
    any Env.get(variable) returned value {
      variable == "BUILD_ONCE_PARENT"
        and if value is some(given) and Name.of("{given}") is some(name) {
          any is_name_locked(_, asked) returned is_live {
            asked == name and result == if is_live { name } else { none }
          }
        } else {
          result is none
        }
    }
  }

  name = try Name.of("{try Env.get("BUILD_ONCE_PARENT")}")
  if is_name_locked(store, name) { name } else { none }
}

fn nearest_builder(store: Store) -> Text? {
  var names_by_builder = Map<Text, Text>()
  for area in work.areas_in(store) {
    if builder_of(area) is some(identity) { names_by_builder[identity] = area.name }
  }

  for relative in lineage() {
    if names_by_builder.get(relative.identity) is some(name) { return name }
  }

  none
}

// This process, and then its ancestors for as far as they can be seen.
fn lineage() -> List<Relative> {
  var found = List<Relative>(), pid = Process.pid()
  while look_up(pid) is some(relative) {
    pid = relative.parent
    found.push(relative)
  }

  found
}

// Any failure means that the process can't be seen. It may be hidden, as another user's, and one
// that ends during the read gives an error that has no reason of its own.
fn look_up(pid: Int) -> Relative? {
  stat = io.read("/proc/{pid}/stat") catch _ { return none }
  parse_stat(pid, stat.utf8_lossy())
}

// See proc_pid_stat(5). The program's name is in parentheses, and may have any character in it.
fn parse_stat(pid: Int, stat: Str) -> Relative? {
  fields = (try stat.cut_last(')').1).words().list()
  (parent, start_time) = (try fields.get(1), try fields.get(19))
  Relative { pid, identity: "{pid} {start_time}", parent: try parent.to_int() }
}

expect parse_stat(7, "7 (a) 1 b) S 5 7 7 0 -1 4194304 90 0 0 0 0 0 0 0 20 0 1 0 8142 2654208 230\n")
  == Relative { pid: 7, identity: "7 8142", parent: 5 }
