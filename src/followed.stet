// The inputs that an output follows, and whether they're still the same.
import file_details
import io
import system
import ./inputs { Contents, Sighting }
import ./links

// An input as one call saw it. `given` is the path that the call gave, and `way` is that path made
// absolute, with its links left in. If the call saw it change, no version is the one that it saw.
pub data Followed { given: Text, way: Text, contents: Contents, was_seen_to_change: Bool = false }

// `seen` is this call's survey of `paths`.
pub fn as_seen(paths: [Text], seen: [Sighting]) -> List<Followed> {
  require paths.size == seen.size

  List.filled_by(paths.size, i => Followed {
    given: paths[i],
    way: absolute(paths[i]),
    contents: seen[i].contents,
  })
}

// Returns a path that leads the same way for any process.
fn absolute(given: Str) -> Text {
  below_here =
    given.strip_prefix("/proc/self/cwd/") else given.strip_prefix("/proc/thread-self/cwd/")
  if given.starts_with("/") and below_here is none { return given }
  "{io.real_path(".")}/{below_here else given}"
}

// A path with its links left in, and the real path that it leads to.
data Way { path: Text, real_path: Text }

// Returns the real path of each input's folder, of each input that's a link, and of each folder in
// which a name is looked up on the way to those. So every folder on the way to an input is one of
// them, or is above one. It fails if a way breaks off.
pub fn places_passed(inputs: [Followed]) -> List<Text> {
  ways = ways_to_walk(inputs)
  var folders = Set<Text>()
  for way in ways {
    passed = links.route_to(way.path, way.real_path).passed
    folders.extend(passed.map(path => "{path.cut_last('/').0}"))
  }

  ways.map(way => way.real_path) + folders.map(folder => way_to_folder(folder).real_path)
}

// There may be thousands of inputs in a few folders, so the way to each folder is walked only once.
// That stands for the way to an input in it, unless the input is itself a link.
fn ways_to_walk(inputs: [Followed]) -> Set<Way> {
  var ways = Set<Way>(), real_folders = Map<Text, Text>()
  for input in inputs {
    (folder, name) = input.way.cut_last('/')
    real_folder = real_folders.get_or_insert_by(folder, () => {
      way = way_to_folder(folder)
      ways.add(way)
      way.real_path
    })

    is_link = input.contents.path.cut_last('/') != (real_folder[..], name)
    if is_link {
      ways.add(Way { path: input.way, real_path: input.contents.path })
    }
  }

  ways
}

// `folder` was cut from a longer path, so it's empty for the root. The slash makes that a path
// again.
fn way_to_folder(folder: Str) -> Way {
  path = "{folder}/"
  Way { path, real_path: io.real_path(system.any_path(path)) }
}

// Compares inputs with the files as they are now. It follows each way and reads each file only
// once, however many editions it's asked about, so a later comparison needs a new one.
pub type Checker { real_paths: Map<Text, Text>, digests: Map<Text, [u8; 32]> }

pub fn Checker.new() -> Checker { Checker { real_paths: Map(), digests: Map() } }

// An input that's missing or unreadable isn't the same.
pub fn Checker.is_same(edit self, input: Followed) -> Bool {
  // Its way leads to the real path that the call saw, and that file has the digest that it saw.
  claim if result {
    not input.was_seen_to_change
      and @real_paths.get(input.way) == input.contents.path
      and @digests.get(input.contents.path) == input.contents.digest
  }

  // A real path is only remembered for the way that led to it,
  claim every way, path in @real_paths {
    (old @real_paths).get(way) == path or any io.real_path(taken) returned found {
      identical(taken, system.any_path(way)) and found == path
    }
  }

  // and a digest for the file that it was read from.
  claim every path, digest in @digests {
    (old @digests).get(path) == digest or read_digest(path) returned digest
  }

  if input.was_seen_to_change { return false }

  if not @real_paths.has(input.way) {
    @real_paths[input.way] = io.real_path(system.any_path(input.way)) catch _ { return false }
  }

  real_path = input.contents.path
  if @real_paths.get(input.way) != real_path { return false }

  if not @digests.has(real_path) {
    @digests[real_path] = read_digest(real_path) catch _ { return false }
  }

  @digests.get(real_path) == input.contents.digest
}

pub spec fn were_found_same(inputs: [Followed]) -> Bool {
  every input in inputs { Checker.is_same(_, input) returned true }
}

pub fn Checker.first_changed(edit self, inputs: [Followed]) -> Followed? {
  claim if result is some(blamed) {
    inputs.has(blamed) and Checker.is_same(_, blamed) returned false
  } else {
    were_found_same(inputs)
  }

  for input in inputs {
    if not @is_same(input) { return input }
  }

  none
}

// Looks at this call's inputs again, and returns those that have changed, marked as such.
pub fn changes_to(own: [Followed]) -> List<Followed> {
  var checker = Checker.new(), found = List<Followed>()
  for input in own {
    if not checker.is_same(input) { found.push(Followed { ..input, was_seen_to_change: true }) }
  }

  found
}

fn read_digest(real_path: Str) -> [u8; 32] {
  inputs.digest_of(file_details.open_regular_file(system.any_path(real_path)))
}
