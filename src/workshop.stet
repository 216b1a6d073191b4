// A workshop is the folder that one run of a command shares with the calls that it makes. It's
// discarded with the drafts.
//
//   tmp/        The command's scratch folder.
//   reports/ID  Some inputs that a call wants the build to follow. It arrives whole, by a rename.
//
// Each run has a new one, so a call from a killed build adds nothing to the one that takes over.
import bytes { Bytes }
import io
import ./followed { Followed }
import ./request { Name }
import ./store { Store, is_id, unique_id }

pub type Workshop { folder: Path }

data Report { inputs: List<Followed> }
Report is Bytes

pub fn Workshop.open(store: Store, name: Name) -> Workshop {
  id = unique_id()
  opened = Workshop { folder: store.work_folder(name, id) }
  for folder in [opened.scratch(), opened.reports()] { io.make_folders(folder, durable: false) }
  io.save(store.workshop_note(name), id, durable: false)
  opened
}

// Returns none if that build is over.
pub fn Workshop.current(store: Store, name: Str) -> Workshop? {
  id = io.read_text(store.workshop_note(name)) catch io.Error { reason: :missing, .. } {
    return none
  }

  Workshop { folder: store.work_folder(name, id) }
}

pub fn Workshop.scratch(self) -> Path { "{@folder}/tmp" }

fn Workshop.reports(self) -> Path { "{@folder}/reports" }

pub fn Workshop.report(self, inputs: [Followed]) {
  if inputs.is_empty() { return }

  // If the folder is gone then so is the build, and nothing will be made from this call's answer.
  path: Path = "{@reports()}/{unique_id()}"
  report = bytes.encode(Report { inputs })
  io.save(path, report, durable: false) catch io.Error { reason: :missing, .. } {}
}

// Returns all that the calls have reported. If two saw an input differently, it has both.
pub fn Workshop.gather(self) -> List<Followed> {
  var found = Set<Followed>()
  for name in io.list_names(@reports()) {
    if not is_id(name) { continue }  // A call was killed while it saved this.

    file = io.open("{@reports()}/{name}")
    report = bytes.try_decode<Report>(file.read_all()) else fail file.error(:invalid)
    found.extend(report.inputs)
  }

  found.keys().sorted_by(input => (input.way[..], input.given[..]))
}
