// A workshop is the folder that one run of a command shares with the calls that it makes. It's
// discarded with the drafts.
//
//   tmp/        The command's scratch folder.
import io
import ./request { Name }
import ./store { Store }

pub type Workshop { folder: Path }

pub fn Workshop.open(store: Store, name: Name) -> Workshop {
  opened = Workshop { folder: store.new_work_folder(name) }
  io.make_folders(opened.scratch(), durable: false)
  opened
}

pub fn Workshop.scratch(self) -> Path { "{@folder}/tmp" }
