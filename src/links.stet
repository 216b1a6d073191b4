// Finds the symbolic links that decide which file a path leads to.
import file_details
import io
import system
import unix

// Linux follows no more than this on the way to one file.
const max_links = 40

// An input such as /dev/stdin, which would be another file or none when the command opened it.
pub data OwnDescriptor { input: Text }

pub OwnDescriptor is Shown {
  fn text(self) -> Text {
    "the input {@input} is one of this call's descriptors, which the command doesn't get"
  }
}

// A walk along a path, one name at a time, as the system makes it. `reached` is the folder that it
// has come to, which is empty for the root. `left` has the names that are still to come, last
// first.
type Walk { reached: Text, left: List<Text>, links: List<unix.Metadata> = [] }

fn Walk.along(path: Str) -> Walk {
  Walk { reached: if path.starts_with("/") { "" } else { "." }, left: names_last_first(path) }
}

fn Walk.next_name(edit self) -> Text? { @left.pop() }

// Returns none if `name`, in the folder that it has reached, isn't a link.
fn Walk.link_at(self, name: Str) -> unix.Metadata? {
  path = system.any_path("{@reached}/{name}")
  found = file_details.metadata(path, follow: false) else fail io.error(path, :missing)
  if found.kind is :link { found } else { none }
}

// Puts the names that the link holds before those that are left.
fn Walk.follow(edit self, name: Str, link: unix.Metadata) {
  path = system.any_path("{@reached}/{name}")
  target = system.decode_file_name(file_details.link_target(path))
  if target.starts_with("/") { @reached = "" }
  @left.append(names_last_first(target))
  @links.push(link)
}

// A path that leads on from here as the walk would.
fn Walk.rest(self) -> Text { ([@reached] + @left.reversed()).join("/") }

fn names_last_first(path: Str) -> List<Text> {
  path.split('/').filter(name => name is not "" | ".").map(name => "{name}").reversed()
}

// The links that are followed on the way to a file, whether they stand for a folder, for the file
// or for another link, and the path of each name that's passed. Both are empty if the way is
// direct.
pub data Route { links: List<unix.Metadata> = [], passed: List<Text> = [] }

pub fn route_to(given: Str, real_path: Str) -> Route {
  // Most paths have none, and that's much quicker to tell than by looking at each of their names.
  if real_path == given or real_path == "{io.real_path(".")}/{given.trim_prefix("./")}" {
    return Route {}
  }

  var walk = Walk.along(given), passed = List<Text>()
  while walk.next_name() is some(name) {
    place = "{walk.reached}/{name}"
    passed.push(place)
    match walk.link_at(name) {
      none => walk.reached = place
      some(link) if is_made_up(link) => {
        if holds_own_descriptors(walk.reached) { fail OwnDescriptor { input: given } }
        walk.reached = place
      }
      some(link) => {
        if walk.links.size == max_links { fail io.error(system.any_path(place), :link) }
        walk.follow(name, link)
      }
    }
  }

  Route { links: walk.links, passed }
}

// Follows the absolute path `way`, and returns the part of it that comes after the last place that
// `is_fleeting`, as an absolute path with its links left in. If the way breaks off in such a place,
// the result is still in it.
pub fn lasting_part(way: Str, is_fleeting: fn(Str) -> Bool fails io.Error) -> Text {
  var walk = Walk.along(way), lasting = "{way}", is_passing = false
  while walk.next_name() is some(name) and walk.links.size <= max_links {
    // `is_fleeting` goes by real paths, which have no `..` in them.
    place = if name == ".." { "{walk.reached.cut_last('/').0}" } else { "{walk.reached}/{name}" }

    // The folders that it climbs out through may not last either.
    is_passing = is_fleeting(place) or (is_passing and name == "..")
    {
      if walk.link_at(name) is some(link) { walk.follow(name, link) } else { walk.reached = place }
    } catch _ {
      break
    }

    if is_passing { lasting = walk.rest() }
  }

  lasting
}

// The links in /proc have no lasting times, and may not hold a path.
fn is_made_up(link: unix.Metadata) -> Bool {
  file_details.metadata("/proc/self", follow: false)?.device == link.device
}

fn holds_own_descriptors(folder: Str) -> Bool {
  real_path = io.real_path(system.any_path(folder))
  real_path.starts_with("{io.real_path(system.any_path("/proc/self"))}/")
    and real_path.ends_with("/fd")
}
