// The inputs that an output follows, and whether they're still the same.
import file_details
import io
import system
import ./inputs { Contents, Sighting }
import ./links

// An input as one call saw it. `given` is the path that the call gave, and `way` is that path made
// absolute, with its links left in. If the call saw it change, no version is the one that it saw.
pub data Followed { given: Text, way: Text, contents: Contents, was_seen_to_change: Bool = false }

// `seen` is this call's survey of `paths`.
pub fn as_seen(paths: [Text], seen: [Sighting]) -> List<Followed> {
  require paths.size == seen.size

  List.filled_by(paths.size, i => Followed {
    given: paths[i],
    way: absolute(paths[i]),
    contents: seen[i].contents,
  })
}

// Returns a path that leads the same way for any process.
fn absolute(given: Str) -> Text {
  below_here =
    given.strip_prefix("/proc/self/cwd/") else given.strip_prefix("/proc/thread-self/cwd/")
  if given.starts_with("/") and below_here is none { return given }
  "{io.real_path(".")}/{below_here else given}"
}

// Returns some real paths, which among them have each folder on the way to an input. It fails if a
// way breaks off.
pub fn places_passed(inputs: [Followed]) -> List<Text> {
  // Most inputs aren't links themselves, and share their way with the others in their folder.
  var real_paths = Map<Text, Text>()
  for input in inputs {
    (folder, name) = input.way.cut_last('/')
    real_folder = real_paths.get_or_insert_by("{folder}/", () => real_folder_at(folder))
    if input.contents.path.cut_last('/') != (real_folder[..], name) {
      real_paths[input.way] = input.contents.path
    }
  }

  var folders = Set<Text>()
  for way, real_path in real_paths {
    passed = links.route_to(way, real_path).passed
    folders.extend(passed.map(path => "{path.cut_last('/').0}"))
  }

  real_paths.values() + folders.map(folder => real_folder_at(folder))
}

fn real_folder_at(way: Str) -> Text { io.real_path(system.any_path("{way}/")) }

// Compares inputs with the files as they are now. It follows each way and reads each file only
// once, however many editions it's asked about, so a later comparison needs a new one.
pub type Checker { real_paths: Map<Text, Text>, digests: Map<Text, [u8; 32]> }

pub fn Checker.new() -> Checker { Checker { real_paths: Map(), digests: Map() } }

// An input that's missing or unreadable isn't the same.
pub fn Checker.is_same(edit self, input: Followed) -> Bool {
  // Its way leads to the real path that the call saw, and that file has the digest that it saw.
  claim if result {
    not input.was_seen_to_change
      and @real_paths.get(input.way) == input.contents.path
      and @digests.get(input.contents.path) == input.contents.digest
  }

  // A real path is only remembered for the way that led to it,
  claim every way, path in @real_paths {
    (old @real_paths).get(way) == path or any io.real_path(taken) returned found {
      identical(taken, system.any_path(way)) and found == path
    }
  }

  // and a digest for the file that it was read from.
  claim every path, digest in @digests {
    (old @digests).get(path) == digest or read_digest(path) returned digest
  }

  if input.was_seen_to_change { return false }

  if not @real_paths.has(input.way) {
    @real_paths[input.way] = io.real_path(system.any_path(input.way)) catch _ { return false }
  }

  real_path = input.contents.path
  if @real_paths.get(input.way) != real_path { return false }

  if not @digests.has(real_path) {
    @digests[real_path] = read_digest(real_path) catch _ { return false }
  }

  @digests.get(real_path) == input.contents.digest
}

pub spec fn were_found_same(inputs: [Followed]) -> Bool {
  every input in inputs { Checker.is_same(_, input) returned true }
}

pub fn Checker.first_changed(edit self, inputs: [Followed]) -> Followed? {
  claim if result is some(blamed) {
    inputs.has(blamed) and Checker.is_same(_, blamed) returned false
  } else {
    were_found_same(inputs)
  }

  for input in inputs {
    if not @is_same(input) { return input }
  }

  none
}

// Looks at this call's inputs again, and returns those that have changed, marked as such.
pub fn changes_to(own: [Followed]) -> List<Followed> {
  var checker = Checker.new(), found = List<Followed>()
  for input in own {
    if not checker.is_same(input) { found.push(Followed { ..input, was_seen_to_change: true }) }
  }

  found
}

fn read_digest(real_path: Str) -> [u8; 32] {
  inputs.digest_of(file_details.open_regular_file(system.any_path(real_path)))
}
