// build-once lets simultaneous scripts ask for the same generated file.
import io
import settings
import system
import ./ancestry
import ./build
import ./calls { Parent }
import ./command
import ./editions
import ./explain
import ./links
import ./locks { Build }
import ./request { Request }
import ./rounds
import ./sharing
import ./shelf { Shelf }
import ./store { Store }
import ./waits
import ./work { InTheWay, WorkArea }
import ./workshop { Workshop }

// The claims on the listed functions say when a file may be published or a wait recorded.
claim never uses Shelf.publish except [build.make]
claim never uses build.make except [sharing.lead]
claim never uses waits.write except [waits.record]

// Only the end of a round takes live waits off the record.
claim never uses waits.forget_round except [rounds.clear_away]
claim never uses rounds.clear_away except [rounds.join, rounds.Round.end]

// The store may have the user's files in it, so only one function removes a tree. Its claim says
// which.
claim never uses io.remove_tree except [work.remove_by_force]
claim never uses work.remove_by_force except [WorkArea.clear]

// No store is made or used but the one that `answer` has checked.
claim never uses Store.open except [answer]
claim never uses Store.at except [shelf.place_of, locks.build_locked_by]

// A caller only waits for a build in two places, which the claims on `sharing.take_part` cover.
claim never uses locks.wait_for_lock except [rounds.Round.wait, locks.lock_name, locks.lock_store]
claim never uses rounds.Round.wait except [sharing.take_part]
claim never uses locks.lock_name except [sharing.lead]
claim never uses sharing.lead except [sharing.take_part]
claim never uses sharing.take_part except [sharing.share]
claim never uses sharing.share except [sharing.obtain]
claim never uses sharing.obtain except [answer]
claim never uses io.File.unlock except [rounds.Round.wait]

const usage = """
  usage: build-once NAME [INPUT...] -- COMMAND [ARGUMENT...]
         build-once --fresh NAME [INPUT...] -- COMMAND [ARGUMENT...]
         build-once --inputs PATH

  Prints the path of the file NAME, once COMMAND has written it to $BUILD_ONCE_OUT.
  It is built again if the command or the contents of an INPUT differ.
  If COMMAND has a slash in it, the file that it names is an input too.
  COMMAND gets an empty scratch folder in $BUILD_ONCE_TMP, which is removed afterward.
  Outputs are kept in $BUILD_ONCE_DIR, or else in ./.build-once.

  --fresh builds NAME again even if a finished file fits, and later calls get the new file.
  --inputs lists the inputs of the finished file at PATH, each as "same" or "changed".
  """

table Exit     | code: u8 {
  build_failed | 1
  trouble      | 2
  circle       | 3
}

fn report(exit: Exit, message: Str) -> u8 {
  io.report(exit.code, "build-once: {system.unquoted_line(message)}")
}

fn report_failure(name: Str, failure: rounds.Failure) -> u8 {
  report(:build_failed, "{name} failed: {failure.reason}")
}

// This call would use a store other than that of `build`, which started it.
data OtherStore { build: Build }

OtherStore is Shown {
  fn text(self) -> Text {
    "this call is part of the build of {@build.name}, and can't use any store but "
      + "{@build.store.root.display()} (pass on BUILD_ONCE_PARENT_DIR)"
  }
}

fn answer(wanted: Request) {
  // A call from a build says which that is, and has the workshop that was found for it.
  claim before sharing.obtain(store, _, parent) {
    last ancestry.enclosing_build(store) returned found and found == parent?.name
  }

  claim before sharing.obtain(store, _, parent) {
    if parent is some(outer) {
      last Workshop.current(WorkArea { store, name: outer.name }) returned found
        and identical(found, outer.workshop)
    }
  }

  // It uses that build's store, since a circle through two stores would go unseen.
  claim before Store.open(folder) {
    any settings.path(variable) returned value {
      variable == "BUILD_ONCE_PARENT_DIR" and if value is some(given) { identical(folder, given) }
    }
  }

  // Whatever the variables say, no other store is opened once that build has been found,
  claim before Store.open(folder) {
    last ancestry.starting_build() returned found
      and if found is some(starter) { io.is_same_file(folder, starter.store.root) returned true }
  }

  // and the store that's opened is the one that it waits and builds in.
  claim before sharing.obtain(used, _, _) {
    last Store.open returned opened and identical(used, opened)
  }

  chosen =
    settings.path("BUILD_ONCE_PARENT_DIR") else settings.path("BUILD_ONCE_DIR") else ".build-once"
  if ancestry.starting_build() is some(starter) and not starter.store.is_at(chosen) {
    fail OtherStore { build: starter }
  }

  store = Store.open(chosen)
  parent = ancestry.enclosing_build(store).map(name => Parent.find(store, name))
  path = sharing.obtain(store, wanted, parent)
  io.write_stdout(system.raw_name_bytes("{path.display()}\n"))
}

fn show_inputs(given: Str) -> u8 {
  // It never builds, waits for a lock or writes a file.
  claim never uses files except [files.read]
  claim never uses programs
  claim never uses io.File.lock

  found = editions.record_of(system.any_path(given)) catch e { return report(:trouble, "{e}") }
  record =
    found else return report(:trouble, "{given} isn't a finished file whose inputs are known")
  io.write_stdout(explain.lines(record)) catch e { return report(:trouble, "{e}") }
  0
}

spec fn asks_for_inputs() -> Bool {
  any Env.args() returned args { args.map(word => "{word}") is ["--inputs", _] }
}

spec fn is_relay() -> Bool {
  any Env.args() returned args { args.map(word => "{word}") is [command.relay_option, _, ..] }
}

spec fn line_of(path: Path) -> [u8] { system.raw_name_bytes("{path.display()}\n") }

fn main() -> u8 {
  // The request is what the command line says,
  claim before sharing.obtain(_, wanted, _) {
    any Env.args() returned args {
      request.parse(args.map(word => "{word}")) returns parsed and parsed == wanted
    }
  }

  // and its path is all that a successful call prints.
  claim if result == 0 {
    (any sharing.obtain(_, _, _) returned path { io.printed() == line_of(path) })
      or any Env.args() returned args { args.map(word => "{word}") is ["--help" | "-h"] }
      or asks_for_inputs()
      or is_relay()
  }

  // No other path is printed, even by a call that fails.
  claim never uses Stdout except [io.write_stdout, Console.print]
  claim before Console.print(text) { text == usage }
  claim before io.write_stdout(line) {
    asks_for_inputs()
      or is_relay()
      or any sharing.obtain(_, _, _) returned path { line == line_of(path) }
  }

  words = Env.args().map(word => "{word}")
  if words is ["--help" | "-h"] {
    Console.print(usage)
    return 0
  }

  if words is [command.relay_option, program, ..] { return command.relay(program, words[2..]) }

  if words is ["--inputs", ..] {
    [_, path] = words else return report(:trouble, "--inputs takes one path (see --help)")
    return show_inputs(path)
  }

  wanted = request.parse(words) catch mistake {
    return report(:trouble, "{mistake.message} (see --help)")
  }

  answer(wanted) catch e {
    return match e {
      rounds.Failure(failure) => report_failure(wanted.name, failure)
      sharing.UnreportedFailure(both) => {
        _ = report_failure(wanted.name, both.failure)
        report(:trouble, "{both.error}")
      }
      waits.Circle(circle) => report(:circle, "circular wait: {circle.names.join(" -> ")}")
      OtherStore(error) => report(:trouble, "{error}")
      InTheWay(error) => report(:trouble, "{error}")
      links.OwnDescriptor(error) => report(:trouble, "{error}")
      io.Error(error) => report(:trouble, "{error}")
      settings.Invalid(error) => report(:trouble, "{error}")
    }
  }

  0
}
