// Watches the names on the way to a build's inputs, while its command runs.
//
// Two looks at an input can't tell that a folder above it was swapped and swapped back, since a
// folder's times also change with each file that's made in it. Nor can they see an undone edit on a
// disk with coarse times.
import io
import system
import unix { Change, Watch, Watcher }
import ./inputs { Sighting }

// A name in a watched folder. The empty name stands for the folder itself.
data Entry { folder_id: Int, name: Text }

// `home` is a folder of this lookout's own, with a marker in it that's moved to stop the watch. The
// system reports changes in order, so by that move it has reported all that came before.
pub type Lookout { watcher: Watcher, home: Path, marker_id: Int, inputs: Map<Entry, Text> }

// Returns none, with a warning, if the system has no watches to spare.
pub fn start(paths: [Text], seen: [Sighting], home: Path) -> Lookout? {
  require paths.size == seen.size

  marker: Path = "{home}/watching"
  io.make_folders(marker, durable: false)
  :ok(watcher) = Watch.open() else return give_up()
  :ok(marker_id) = Watch.add(watcher, marker) else return give_up()
  var ids = Map<Text, Int>(), inputs = Map<Entry, Text>()
  for index, input in paths {
    for (folder, name) in seen[index].lookups() {
      if not ids.has(folder) {
        match Watch.add(watcher, system.any_path(folder)) {
          :ok(id) => ids[folder] = id
          // The watch on the folder above will tell if this one is moved, or comes back.
          :failed(:denied | :missing | :not_folder) => continue
          :failed(_) => return give_up()
        }
      }

      folder_id = ids.get(folder) else panic("it was just added")
      for watched in ["", name] {
        _ = inputs.get_or_insert(Entry { folder_id, name: watched }, input)
      }
    }
  }

  Lookout { watcher, home, marker_id, inputs }
}

// Returns the first input that's disturbed before `stop` is called. It has to run beside the
// command, because the system only queues so many changes, and other files' changes count too.
pub fn Lookout.first_disturbed(self) -> Text? {
  loop {
    changes = match Watch.read(@watcher) {
      :ok(changes) => changes
      :canceled => return none
      else => return give_up()
    }

    for change in changes {
      if change.kind is :events_lost { return give_up() }
      if change.id == @marker_id and change.kind is :watch_ended { return none }

      entry = Entry { folder_id: change.id, name: system.decode_file_name(change.name) }
      if disturbs(change) and @inputs.get(entry) is some(input) { return input }
    }
  }
}

pub fn Lookout.stop(self) {
  io.rename("{@home}/watching", "{@home}/stopped", durable: false)
}

fn disturbs(change: Change) -> Bool {
  match change.kind {
    :created | :removed | :moved_away | :moved_here | :watch_ended => true
    // For a folder, this only means that its time was set.
    :written => not change.is_folder
    :closed_after_write | :metadata_changed | :events_lost | :unreadable => false
  }
}

// The two looks at each input still catch all that they can, so the build goes on.
fn give_up<T>() -> T? {
  Log.line("build-once: can't watch the inputs' folders, so a swap that's undone may be missed")
  none
}
