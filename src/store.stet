// The folder that callers share.
//
//   done/KEY/     The finished outputs for one key (shelf.stet).
//   work/NAME/    All that a build of that name needs while it runs (work.stet).
//   rounds/KEY    The file that callers wait on, and read the outcome from (rounds.stet).
//   waits/KEY.ID  Says that a build is waiting in the round for KEY (waits.stet).
//   names/NAME    Locked by whoever is building that name (locks.stet).
//   lock          Locked briefly, to join a round or end one (locks.stet).
//
// The user and other programs leave files here too, even in work/NAME. So a listing only gives the
// names that this one made, and nothing else is removed or written to. README.md lists those names.
import codec
import io
import system

// The root is absolute, so that the paths in it work from any folder.
pub type Store { pub readonly root: Path }

const sections: List<Text> = ["done", "work", "rounds", "names", "waits"]

pub fn Store.open(folder: Path) -> Store {
  for section in sections { io.make_folders("{folder}/{section}") }
  Store { root: system.any_path(io.real_path(folder)) }
}

// For a store that a path leads into. Nothing is made or checked.
pub fn Store.at(real_path: Path) -> Store { Store { root: real_path } }

// Whether opening `folder` would give this store. It creates nothing.
pub fn Store.is_at(self, folder: Path) -> Bool {
  claim if succeeds and result { io.is_same_file(folder, @root) returned true }

  io.is_same_file(folder, @root) catch io.Error { reason: :not_folder | :denied | :invalid, .. } {
    false
  }
}

pub fn is_store(folder: Path) -> Bool {
  sections.all(section => io.stat_no_follow("{folder}/{section}") is not none)
}

// An ID is this many bytes, in hex.
pub const id_bytes = 16

pub fn unique_id() -> Text { codec.hex(Random.bytes(id_bytes)) }

pub fn is_id(text: Str) -> Bool { codec.from_hex(text)?.size == id_bytes }
