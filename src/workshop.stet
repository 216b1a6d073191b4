// A workshop is the folder that one run of a command shares with the calls that it makes. It's in
// the build's work area, and goes when that's cleared.
//
//   tmp/        The command's scratch folder.
//   reports/ID  Some inputs that a call wants the build to follow. It arrives whole, by a rename.
//   around      The IDs of the workshops of the builds around this one.
//
// Each run has a new one, so a call from a killed build adds nothing to the one that takes over.
import bytes { Bytes }
import io
import system
import ./followed { Followed }
import ./links
import ./store { is_id, is_store, unique_id }
import ./work { WorkArea }

// `around` has the IDs of the workshops of the builds around this one, from the outermost in.
pub type Workshop { area: WorkArea, pub readonly id: Text, pub readonly around: List<Text> }

// Some inputs to follow. It's incomplete if there were others, whose report couldn't be read.
pub data Report { inputs: List<Followed> = [], is_complete: Bool = true }
pub Report is Bytes

// `outer` is the workshop of the build that this one is inside.
pub fn Workshop.open(area: WorkArea, outer: Workshop?) -> Workshop {
  opened = Workshop { area, id: unique_id(), around: outer?.ids_within() else [] }
  for folder in [opened.scratch(), opened.reports()] { io.make_folders(folder, durable: false) }
  if outer is not none {
    io.save("{opened.folder()}/around", opened.around.join(" "), durable: false)
  }

  area.write_note(:workshop, opened.id)
  opened
}

// Returns none unless a build is going on in `area`.
pub fn Workshop.current(area: WorkArea) -> Workshop? {
  id = try area.read_note(:workshop)
  if not is_id(id) { return none }
  Workshop { area, id, around: ids_around(area.folder(id)) }
}

fn Workshop.folder(self) -> Path { @area.folder(@id) }

pub fn Workshop.scratch(self) -> Path { "{@folder()}/tmp" }

fn Workshop.reports(self) -> Path { "{@folder()}/reports" }

// Reads the file `around` in a workshop's folder. The outermost build has none.
fn ids_around(folder: Path) -> List<Text> {
  saved = io.read_text("{folder}/around") catch io.Error { reason: :missing, .. } { return [] }
  saved.words().map(id => "{id}")
}

// The IDs of the workshops that a call in this build is within.
pub fn Workshop.ids_within(self) -> List<Text> { @around + [@id] }

// The parts of a path ROOT/work/NAME/ID/tmp, which is a scratch folder if ROOT is a store. ROOT has
// no slash at its end, so it's empty for a store at the top of the file system.
data ScratchPath { root: Text, name: Text, id: Text }

// Returns each such path that `real_path` is in. There may be several, as stores can be nested.
fn scratch_paths_above(real_path: Str) -> List<ScratchPath> {
  if not real_path.contains("/work/") { return [] }  // This spares most inputs the split.

  names = real_path.split('/').list()
  var found = List<ScratchPath>()
  for at in 0..names.size {
    ["work", name, id, "tmp", ..] = names[at..] else continue
    if is_id(id) {
      found.push(ScratchPath { root: names[..at].join("/"), name, id })
    }
  }

  found
}

// A workshop is a lender if its scratch folder is on the way to one of `inputs`. Returns the ID of
// each, in any store.
pub fn lenders_of(inputs: [Followed]) -> List<Text> {
  var found = List<Text>()
  for place in followed.places_passed(inputs) {
    for scratch in scratch_paths_above(place) {
      if is_store(system.any_path("{scratch.root}/")) { found.push_unique(scratch.id) }
    }
  }

  found
}

// Whether it's in the scratch folder of this build, or of one inside it.
fn Workshop.is_scratch(self, real_path: Str) -> Bool {
  scratch_paths_above(real_path).any(scratch => {
    if scratch.root != @area.store.root.display().trim_suffix("/") { return false }

    area = WorkArea { store: @area.store, name: scratch.name }
    scratch.id == @id or ids_around(area.folder(scratch.id)).has(@id)
  })
}

// Returns the inputs as this build follows them. A scratch file is left out, and a way that leads
// through the scratch folder starts where it comes out.
pub fn Workshop.without_scratch(self, inputs: [Followed]) -> List<Followed> {
  // No other file is left out, or given another digest.
  claim if succeeds {
    every input in inputs {
      Workshop.is_scratch(_, input.contents.path) returned true
        or result.any(kept => kept.contents == input.contents)
    }
  }

  inputs.filter_map(input => {
    if @is_scratch(input.contents.path) { return none }
    if input.way == input.contents.path { return input }

    lasting = links.lasting_part(input.way, path => @is_scratch(path))
    if lasting == input.way { return input }

    way = if @is_scratch(lasting) { input.contents.path } else { lasting }
    Followed { ..input, given: way, way }
  })
}

pub fn Workshop.report(self, offered: Report) {
  report = Report { ..offered, inputs: @without_scratch(offered.inputs) }
  if report.inputs.is_empty() and report.is_complete { return }

  // If the folder is gone then so is the build, and nothing will be made from this call's answer.
  path: Path = "{@reports()}/{unique_id()}"
  io.save(path, bytes.encode(report), durable: false) catch io.Error { reason: :missing, .. } {}
}

// Returns all that the calls have reported. If two saw an input differently, it has both.
pub fn Workshop.gather(self) -> Report {
  // Nothing that it read is left out, and a report that it couldn't read makes the whole
  // incomplete.
  claim every Workshop.read_report(_, _) returned one {
    if one is some(report) {
      (every input in report.inputs { result.inputs.has(input) })
        and (report.is_complete or not result.is_complete)
    } else {
      not result.is_complete
    }
  }

  names = io.list_names(@reports()) catch _ { return Report { is_complete: false } }
  var found = Set<Followed>(), is_complete = true
  for name in names {
    invariant every Workshop.read_report(_, _) returned one {
      if one is some(earlier) {
        every input in earlier.inputs { found.has(input) }
      }
    }

    if not is_id(name) { continue }  // A call was killed while it saved this.

    report = @read_report(name) else Report { is_complete: false }
    found.extend(report.inputs)
    is_complete = is_complete and report.is_complete
  }

  Report { inputs: found.keys().sorted_by(input => (input.way[..], input.given[..])), is_complete }
}

fn Workshop.read_report(self, name: Str) -> Report? {
  saved = io.read("{@reports()}/{name}") catch _ { return none }
  bytes.try_decode<Report>(saved)
}
