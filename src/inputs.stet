// Looks at a caller's input files, to tell whether they have changed.
import clock
import file_details
import io
import sha256
import system
import unix
import ./links

// What an output depends on. The path is absolute, so callers in different folders agree on it.
pub data Contents { path: Text, digest: [u8; 32] }

// Unlike a file's contents and its modification time, `changed` can't be put back after an edit.
data Stamp { device: Int, inode: Int, changed: system.FileTime }

// One input at one time. `links` and `passed` are those of its `links.Route`.
pub data Sighting { contents: Contents, file: Stamp, links: List<Stamp>, passed: List<Text> }

// Each folder on the way to the input, from the top down, with the name that's looked up in it.
pub fn Sighting.lookups(self) -> List<(Text, Text)> {
  var found = List<(Text, Text)>()
  for path in [@contents.path] + @passed {
    for at, byte in path.bytes {
      if byte == '/' { found.push((path[..=at], path[at + 1..].cut('/').0)) }
    }
  }

  found
}

// Linux before 6.13 takes a file's times from a clock that may only tick every 10 ms.
const clock_tick = 20ms

// Each of `paths` was looked at during this call, and was seen as in `sightings`.
spec fn were_seen(paths: [Text], sightings: [Sighting]) -> Bool {
  paths.size == sightings.size and every i in 0..paths.size {
    any look_at(path) returned seen { path == paths[i] and seen == sightings[i] }
  }
}

pub fn survey(paths: [Text]) -> List<Sighting> {
  claim if succeeds { were_seen(paths, result) }

  paths.map(path => look_at(path))
}

// Returns once any further edit is sure to change a stamp.
pub fn wait_for_tick() {
  claim if succeeds {
    any Timer.sleep(time) returned :woke { time > 10ms }
  }

  if Timer.sleep(clock_tick) is not :woke { panic("nothing cancels a build, or limits its time") }
}

// Returns the first of `paths` that is gone, or isn't as it was in their survey.
pub fn first_changed(paths: [Text], earlier: [Sighting]) -> Text? {
  require paths.size == earlier.size

  // None means that every one was looked at again, and nothing about it differed.
  claim if succeeds and result is none { were_seen(paths, earlier) }

  // An input is only blamed if it's gone or different.
  claim if succeeds and result is some(blamed) {
    any i in 0..paths.size {
      paths[i] == blamed
        and (look_at(blamed) failed io.Error { reason: :missing, .. }
          or any look_at(path) returned seen { path == blamed and seen != earlier[i] })
    }
  }

  for index, path in paths {
    now = look_at(path) catch io.Error { reason: :missing, .. } { return path }
    if now != earlier[index] { return path }
  }

  none
}

fn look_at(given: Str) -> Sighting {
  // The stamp comes first, so that an edit during the read shows at the next look.
  claim before io.File.read_with(_, _, _, _) { file_details.metadata_of returned _ }
  claim if succeeds {
    (last file_details.open_regular_file(path) returned _
        and identical(path, system.any_path(given)))
      and (last file_details.metadata_of returned found
        and result.file.changed == found.changed
        and result.file.inode == found.inode
        and result.file.device == found.device)
  }

  path = system.any_path(given)
  real_path = io.real_path(path)
  route = links.route_to(given, real_path)
  file = file_details.open_regular_file(path)
  metadata = file_details.metadata_of(file)
  Sighting {
    contents: Contents { path: real_path, digest: digest_of(file) },
    file: stamp(metadata),
    links: route.links.map(link => stamp(link)),
    passed: route.passed,
  }
}

pub fn digest_of(file: io.File) -> [u8; 32] {
  var hash = sha256.Sha256.new()
  file.read_with(chunk => hash.add(chunk))
  hash.digest()
}

fn stamp(metadata: unix.Metadata) -> Stamp {
  Stamp { device: metadata.device, inode: metadata.inode, changed: metadata.changed }
}
