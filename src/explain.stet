// What `--inputs` prints.
import system
import ./editions { Record }
import ./followed { Checker, Followed }

// A line for each real path, which is `same` only if every way to it is.
pub fn lines(record: Record) -> List<u8> {
  own = record.own.map(contents => Followed { given: contents.path, way: contents.path, contents })
  var checker = Checker.new(), paths = Set<List<u8>>(), changed = Set<List<u8>>()
  for input in own + record.followed {
    path = system.raw_name_bytes(input.contents.path)
    paths.add(path)
    if not checker.is_same(input) { changed.add(path) }
  }

  paths.keys()
    .sorted()
    .flat_map(path => concat([if changed.has(path) { "changed " } else { "same " }, path, "\n"]))
}
