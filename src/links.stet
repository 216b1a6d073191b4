// Finds the symbolic links that decide which file a path leads to.
import file_details
import io
import system
import unix

// Linux follows no more than this on the way to one file.
const max_links = 40

// An input such as /dev/stdin, which would be another file or none when the command opened it.
pub data OwnDescriptor { input: Text }

pub OwnDescriptor is Shown {
  fn text(self) -> Text {
    "the input {@input} is one of this call's descriptors, which the command doesn't get"
  }
}

// The links that are followed on the way to a file, whether they stand for a folder, for the file
// or for another link, and the path of each name that's passed. Both are empty if the way is
// direct.
pub data Route { links: List<unix.Metadata> = [], passed: List<Text> = [] }

pub fn route_to(given: Str, real_path: Str) -> Route {
  // Most paths have none, and that's much quicker to tell than by looking at each of their names.
  if real_path == given or real_path == "{io.real_path(".")}/{given.trim_prefix("./")}" {
    return Route {}
  }

  var route = Route {}
  var reached = if given.starts_with("/") { "" } else { "." }, left = names_last_first(given)
  while left.pop() is some(name) {
    route.passed.push("{reached}/{name}")
    path = system.any_path("{reached}/{name}")
    found = file_details.metadata(path, follow: false) else fail io.error(path, :missing)
    if found.kind is not :link or is_made_up(found) {
      if found.kind is :link and holds_own_descriptors(reached) {
        fail OwnDescriptor { input: given }
      }

      reached.add("/{name}")
      continue
    }

    if route.links.size == max_links { fail io.error(path, :link) }
    route.links.push(found)
    target = system.decode_file_name(file_details.link_target(path))
    if target.starts_with("/") { reached = "" }
    left.append(names_last_first(target))
  }

  route
}

// Follows the absolute path `way`, and returns the part of it that comes after the last place that
// `is_fleeting`, as an absolute path with its links left in. If the way breaks off in such a place,
// the result is still in it.
pub fn lasting_part(way: Str, is_fleeting: fn(Str) -> Bool fails io.Error) -> Text {
  var lasting = "{way}", reached = "", left = names_last_first(way), link_count = 0
  var is_passing = false
  while left.pop() is some(name) and link_count <= max_links {
    next = if name == ".." { "{reached.cut_last('/').0}" } else { "{reached}/{name}" }

    // The folders that it climbs out through may not last either.
    is_passing = is_fleeting(next) or (is_passing and name == "..")
    link = target_of(system.any_path("{reached}/{name}")) catch _ { break }
    if link is some(target) {
      link_count += 1
      if target.starts_with("/") { reached = "" }
      left.append(names_last_first(target))
    } else {
      reached = next
    }

    if is_passing { lasting = ([reached] + left.reversed()).join("/") }
  }

  lasting
}

// Returns none if `path` isn't a link.
fn target_of(path: Path) -> Text? {
  found = file_details.metadata(path, follow: false) else fail io.error(path, :missing)
  if found.kind is :link { system.decode_file_name(file_details.link_target(path)) } else { none }
}

fn names_last_first(path: Str) -> List<Text> {
  path.split('/').filter(name => name is not "" | ".").map(name => "{name}").reversed()
}

// The links in /proc have no lasting times, and may not hold a path.
fn is_made_up(link: unix.Metadata) -> Bool {
  file_details.metadata("/proc/self", follow: false)?.device == link.device
}

fn holds_own_descriptors(folder: Str) -> Bool {
  real_path = io.real_path(system.any_path(folder))
  real_path.starts_with("{io.real_path(system.any_path("/proc/self"))}/")
    and real_path.ends_with("/fd")
}
