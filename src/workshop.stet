// A workshop is the folder that one run of a command shares with the calls that it makes. It's
// discarded with the drafts.
//
//   tmp/        The command's scratch folder.
//   reports/ID  Some inputs that a call wants the build to follow. It arrives whole, by a rename.
//   around      The IDs of the workshops of the builds around this one.
//
// Each run has a new one, so a call from a killed build adds nothing to the one that takes over.
import bytes { Bytes }
import io
import system
import ./followed { Followed }
import ./links
import ./request { Name }
import ./store { Store, is_id, is_store, unique_id }

// `around` has the IDs of the workshops of the builds around this one, from the outermost in.
pub type Workshop {
  store: Store,
  name: Text,
  pub readonly id: Text,
  pub readonly around: List<Text>,
}

// Some inputs to follow. It's incomplete if there were others, whose report couldn't be read.
pub data Report { inputs: List<Followed> = [], is_complete: Bool = true }
pub Report is Bytes

// `outer` is the workshop of the build that this one is inside.
pub fn Workshop.open(store: Store, name: Name, outer: Workshop?) -> Workshop {
  opened = Workshop { store, name, id: unique_id(), around: outer?.ids_within() else [] }
  for folder in [opened.scratch(), opened.reports()] { io.make_folders(folder, durable: false) }
  if outer is not none {
    io.save("{opened.folder()}/around", opened.around.join(" "), durable: false)
  }

  store.write_note(name, :workshop, opened.id)
  opened
}

// Returns none unless the build of `name` is going on.
pub fn Workshop.current(store: Store, name: Str) -> Workshop? {
  id = try store.read_note(name, :workshop)
  if not is_id(id) { return none }
  Workshop { store, name, id, around: ids_around(store.work_folder(name, id)) }
}

fn Workshop.folder(self) -> Path { @store.work_folder(@name, @id) }

pub fn Workshop.scratch(self) -> Path { "{@folder()}/tmp" }

fn Workshop.reports(self) -> Path { "{@folder()}/reports" }

// Reads the file `around` in a workshop's folder. The outermost build has none.
fn ids_around(folder: Path) -> List<Text> {
  saved = io.read_text("{folder}/around") catch io.Error { reason: :missing, .. } { return [] }
  saved.words().map(id => "{id}")
}

// The IDs of the workshops that a call in this build is within.
pub fn Workshop.ids_within(self) -> List<Text> { @around + [@id] }

// The IDs of the workshops, in any store, whose scratch folders are on the way to `inputs`.
pub fn lenders_of(inputs: [Followed]) -> List<Text> {
  var found = List<Text>()
  for place in followed.places_passed(inputs) {
    names = place.split('/').list()
    for at in 0..names.size {
      ["work", _, id, "tmp", ..] = names[at..] else continue
      if is_id(id) and is_store(system.any_path("{names[..at].join("/")}/")) {
        found.push_unique(id)
      }
    }
  }

  found
}

// Whether it's in the scratch folder of this build, or of one inside it.
fn Workshop.is_scratch(self, real_path: Str) -> Bool {
  [name, id, "tmp", ..] = @store.names_below_work(real_path) else return false
  id == @id or (is_id(id) and ids_around(@store.work_folder(name, id)).has(@id))
}

// Returns the inputs as this build follows them. A scratch file is left out, and a way that leads
// through the scratch folder starts where it comes out.
pub fn Workshop.without_scratch(self, inputs: [Followed]) -> List<Followed> {
  // No other file is left out, or given another digest.
  claim if succeeds {
    every input in inputs {
      Workshop.is_scratch(_, input.contents.path) returned true
        or result.any(kept => kept.contents == input.contents)
    }
  }

  inputs.filter_map(input => {
    if @is_scratch(input.contents.path) { return none }
    if input.way == input.contents.path { return input }

    lasting = links.lasting_part(input.way, path => @is_scratch(path))
    if lasting == input.way { return input }

    way = if @is_scratch(lasting) { input.contents.path } else { lasting }
    Followed { ..input, given: way, way }
  })
}

pub fn Workshop.report(self, offered: Report) {
  report = Report { ..offered, inputs: @without_scratch(offered.inputs) }
  if report.inputs.is_empty() and report.is_complete { return }

  // If the folder is gone then so is the build, and nothing will be made from this call's answer.
  path: Path = "{@reports()}/{unique_id()}"
  io.save(path, bytes.encode(report), durable: false) catch io.Error { reason: :missing, .. } {}
}

// Returns all that the calls have reported. If two saw an input differently, it has both.
pub fn Workshop.gather(self) -> Report {
  // Nothing that it read is left out, and a report that it couldn't read makes the whole
  // incomplete.
  claim every Workshop.read_report(_, _) returned one {
    if one is some(report) {
      (every input in report.inputs { result.inputs.has(input) })
        and (report.is_complete or not result.is_complete)
    } else {
      not result.is_complete
    }
  }

  names = io.list_names(@reports()) catch _ { return Report { is_complete: false } }
  var found = Set<Followed>(), is_complete = true
  for name in names {
    invariant every Workshop.read_report(_, _) returned one {
      if one is some(earlier) {
        every input in earlier.inputs { found.has(input) }
      }
    }

    if not is_id(name) { continue }  // A call was killed while it saved this.

    report = @read_report(name) else Report { is_complete: false }
    found.extend(report.inputs)
    is_complete = is_complete and report.is_complete
  }

  Report { inputs: found.keys().sorted_by(input => (input.way[..], input.given[..])), is_complete }
}

fn Workshop.read_report(self, name: Str) -> Report? {
  saved = io.read("{@reports()}/{name}") catch _ { return none }
  bytes.try_decode<Report>(saved)
}
