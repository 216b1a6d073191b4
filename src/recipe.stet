// Decides which callers are asking for the same file. `seen` is always a survey of a request's
// `all_inputs`, so it ends with the program if that's named by a path.
import bytes { Bytes }
import codec
import sha256
import ./inputs { Contents, Sighting }
import ./request { Request }

// All that an output is made from. Finished files are kept under the hash of these bytes, so a new
// field would lose them all.
data Recipe { name: Text, program: Text, arguments: List<Text>, inputs: List<Contents> }
Recipe is Bytes

// Two different recipes never give the hash the same bytes.
claim every recipe: Recipe { bytes.try_decode<Recipe>(bytes.encode(recipe)) == recipe }

// A recipe's hash, in hex. If the recipe leaves it in doubt which of its inputs is the program, as
// `x/gen y/gen -- ./gen` does, that one's position follows.
pub type Key = Text

pub fn is_key(text: Str) -> Bool { text.size is 64 | 80 and codec.from_hex(text) is not none }

pub fn key(request: Request, seen: [Sighting]) -> Key {
  claim is_key(result)

  recipe = recipe_of(request, seen)
  hash = sha256.sha256(bytes.encode(recipe))
  if program_of(request, seen) is some(program) and not stands_out(request.program, program, seen) {
    position = recipe.inputs.find(program.contents) else panic("the program is an input")
    return codec.hex(concat([hash, u64(position).be_bytes()]))
  }

  codec.hex(hash)
}

fn program_of(request: Request, seen: [Sighting]) -> read Sighting? {
  if request.has_program_path() { seen.last() } else { none }
}

fn recipe_of(request: Request, seen: [Sighting]) -> Recipe {
  var inputs = seen.map(sighting => sighting.contents)

  // A program whose file is listed already adds nothing.
  if request.has_program_path() and inputs.pop() is some(program) { inputs.push_unique(program) }
  Recipe { name: request.name, program: request.program, arguments: request.arguments, inputs }
}

// Whether `program` is a better guess than any other input for the file that `word` names. At most
// one file is, so only the others need a longer key.
fn stands_out(word: Str, program: Sighting, seen: [Sighting]) -> Bool {
  seen.all(
    other => other.contents == program.contents or likeness(word, other) < likeness(word, program)
  )
}

fn likeness(word: Str, input: Sighting) -> (Bool, Int) {
  (input.looks_like_program, names_in_common(word, input.contents.path))
}

// Counts from the end of each path, up to the first difference.
fn names_in_common(a: Str, b: Str) -> Int {
  var names_a = a.split('/').list(), names_b = b.split('/').list(), count = 0
  while names_a.pop() is some(name) and names_b.pop() == name { count += 1 }
  count
}

expect names_in_common("../x/gen", "/top/x/gen") == 2
expect names_in_common("x/gen", "/x/regen") == 0

spec fn is_collision(a: [u8], b: [u8]) -> Bool { a != b and sha256.sha256(a) == sha256.sha256(b) }

// The listed inputs, and then a program that's named by a path, unless it's one of them.
spec fn files_of(request: Request, seen: [Sighting]) -> [Contents] {
  all = seen.map(sighting => sighting.contents)
  if request.program.has('/') and all.size > 0 and all[..all.size - 1].has(all[all.size - 1]) {
    all[..all.size - 1]
  } else {
    all
  }
}

// Short of a collision in SHA-256, two callers share a key just if they want the same file.
pub proof fn tells_callers_apart(a: Request, seen_a: [Sighting], b: Request, seen_b: [Sighting]) {
  // A program's path is among what's seen, and files with the same digest start the same way.
  require if a.program.has('/') {
    seen_a.size > 0 and seen_b.size > 0 and every one in seen_a {
      every other in seen_b {
        if one.contents == other.contents { one.looks_like_program == other.looks_like_program }
      }
    }
  }

  spec is_same_file = a.name == b.name
    and a.program == b.program
    and a.arguments == b.arguments
    and files_of(a, seen_a) == files_of(b, seen_b)
    and if a.program.has('/') {
      seen_a[seen_a.size - 1].contents == seen_b[seen_b.size - 1].contents
    }

  claim if is_same_file { key(a, seen_a) == key(b, seen_b) }
  claim if key(a, seen_a) == key(b, seen_b) {
    is_same_file
      or is_collision(bytes.encode(recipe_of(a, seen_a)), bytes.encode(recipe_of(b, seen_b)))
  }

  // The bytes give the recipe back, so no other recipe has the same ones.
  recipe_a = recipe_of(a, seen_a)
  prove bytes.try_decode<Recipe>(bytes.encode(recipe_a)) == recipe_a
}
