// A work area is the folder work/NAME, where a build of that name keeps all that it needs while it
// runs. Each draft, workshop and lookout has a folder of its own there, named by a new ID.
//
//   ID/NAME      A draft, which a command is writing.
//   ID/          Any other such folder. See workshop.stet and lookout.stet.
//   builder      A note of which process started the command.
//   workshop     A note of which ID's folder the command shares with its calls.
//   keep-folder  A note that the user made work/NAME, so it stays even if it's empty.
//
// The user may have files here too, so nothing else is removed or written to.
import file_details
import io
import ./locks { name_file }
import ./request { Name }
import ./store { Store, id_bytes, is_id, unique_id }

pub data WorkArea { store: Store, name: Text }

// Returns the areas that builders have made in `store`. A builder makes its name's lock first.
pub fn areas_in(store: Store) -> List<WorkArea> {
  io.list("{store.root}/work").filter_map(entry => {
    name = try Name.of(entry.name)
    is_ours =
      entry.stat.kind is :folder and io.stat_no_follow(name_file(store, name))?.kind == :file
    if is_ours { WorkArea { store, name } } else { none }
  })
}

fn WorkArea.path(self) -> Path { "{@store.root}/work/{@name}" }

pub fn WorkArea.folder(self, id: Str) -> Path { "{@path()}/{id}" }

// It lasts until the area is cleared.
pub fn WorkArea.new_folder(self) -> Path {
  folder = @folder(unique_id())
  io.make_folders(folder, durable: false)
  folder
}

// Returns a path for a command to write to. It has never been used, so a process that survives from
// an earlier build can't write there.
pub fn WorkArea.new_draft(self) -> Path { "{@new_folder()}/{@name}" }

// Replaces a draft that has hard links with a copy, which a write to another name can't change.
pub fn WorkArea.detach(self, draft: Path) {
  found = file_details.metadata(draft, follow: false) else return
  if found.kind is not :file or found.links <= 1 { return }

  spare = @new_draft()
  file_details.copy_with_times(draft, spare, durable: false)
  file_details.chmod(spare, found.mode)
  io.rename(spare, draft, durable: false)
}

// The small files in work/NAME. They're removed in this order.
pub table Note | file_name: Str {
  builder      | "builder"
  workshop     | "workshop"
  keep_folder  | "keep-folder"
}

// A note is no longer than an ID. It has only that or some numbers in it, or the zeros that a power
// cut may leave.
const note_bytes = ascii_set("0123456789abcdef \u{0}")

fn WorkArea.note_file(self, note: Note) -> Path { "{@path()}/{note.file_name}" }

pub fn WorkArea.write_note(self, note: Note, text: Str) {
  io.create_new(@note_file(note), replacing: none).add(text)
}

// Returns none if it's missing, or if what has its name can't be a note.
pub fn WorkArea.read_note(self, note: Note) -> Text? {
  path = @note_file(note)
  found = try io.stat_no_follow(path)
  if found.kind is not :file or found.size > 2 * id_bytes { return none }

  saved = io.read(path) catch io.Error { reason: :missing, .. } { return none }
  if saved.all(byte => note_bytes.has(byte)) { saved.into_text() } else { none }
}

// Something that this program didn't make has a name that a build needs.
pub data InTheWay { path: Text }

pub InTheWay is Shown {
  fn text(self) -> Text {
    "\"{@path}\" is in the way, so move it, or set BUILD_ONCE_DIR to another folder"
  }
}

// Gets ready for a build. The area has been cleared, so whatever is left is the user's.
pub fn WorkArea.make_room(self) {
  // Not even a link will do, since a scratch folder is known by its real path.
  folders: List<Path> = ["{@store.root}/work", @path()]
  for folder in folders {
    found = io.stat_no_follow(folder) else return
    if found.kind is not :folder { fail InTheWay { path: folder.display() } }
  }

  for note in Note.all {
    path = @note_file(note)
    if io.stat_no_follow(path) is not none { fail InTheWay { path: path.display() } }
  }

  @write_note(:keep_folder, "")
}

// Removes all that builds have left here. What can't be removed only wastes space, which is no
// reason to fail a build.
pub fn WorkArea.clear(self) {
  // The only trees that it removes are folders with one of this program's IDs.
  claim before remove_by_force(top) {
    any is_id(id) returned true { identical(top, @folder(id)) }
  }

  // The only other files that it removes were found to be notes.
  claim never uses files except [files.read, remove_by_force, io.remove, io.remove_folder_if_empty]
  claim before io.remove(path, _) {
    any WorkArea.read_note(_, note) returned some(_) { identical(path, @note_file(note)) }
  }

  {
    if io.stat_no_follow(@path())?.kind != :folder { return }

    folders = io.list(@path()).filter(entry => entry.stat.kind is :folder and is_id(entry.name))
    notes = Note.all.filter(note => @read_note(note) is not none)
    for entry in folders {
      remove_by_force(@folder(entry.name)) catch e { warn_of_leftover(e) }
    }

    for note in notes { io.remove(@note_file(note), durable: false) }

    was_made_by_a_build = folders.size + notes.size > 0 and not notes.has(:keep_folder)
    if was_made_by_a_build { _ = io.remove_folder_if_empty(@path(), durable: false) }
  } catch e {
    warn_of_leftover(e)
  }
}

fn warn_of_leftover(error: io.Error) { Log.line("build-once: can't remove a draft: {error}") }

// A command may leave folders that are read-only, as when it unpacks an archive.
fn remove_by_force(top: Path) {
  io.remove_tree(top, durable: false) catch io.Error { reason: :denied, .. } {
    var folders: List<Path> = [top]
    while folders.pop() is some(folder) {
      file_details.chmod(folder, 0o700)
      for entry in io.list(folder) {
        if entry.stat.kind is :folder { folders.push("{folder}/{entry.name}") }
      }
    }

    io.remove_tree(top, durable: false)
  }
}
