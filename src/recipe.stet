// Decides which callers are asking for the same file. `seen` is always a survey of a request's
// `all_inputs`, so it ends with the program if that's named by a path.
import bytes { Bytes }
import codec
import sha256
import ./inputs { Contents, Sighting }
import ./request { Request }

// The same word may name another file from another folder, even with the same inputs, as in
// `x/gen y/gen -- ./gen`.
type Program = by_name(word: Text) | by_path(word: Text, file: Contents)

// All that a caller asks for. Finished files are kept under the hash of these bytes, so a new field
// would lose them all.
data Recipe { name: Text, program: Program, arguments: List<Text>, inputs: List<Contents> }
Recipe is Bytes

// Two different recipes never give the hash the same bytes.
claim every recipe: Recipe { bytes.try_decode<Recipe>(bytes.encode(recipe)) == recipe }

// A recipe's hash, in hex.
pub type Key = Text

pub fn is_key(text: Str) -> Bool { text.size == 64 and codec.from_hex(text) is not none }

pub fn key(request: Request, seen: [Sighting]) -> Key {
  claim is_key(result)

  codec.hex(sha256.sha256(bytes.encode(recipe_of(request, seen))))
}

fn recipe_of(request: Request, seen: [Sighting]) -> Recipe {
  var inputs = seen.map(sighting => sighting.contents), program = Program.by_name(request.program)
  if request.has_program_path() and inputs.pop() is some(file) {
    program = :by_path(request.program, file)

    // A program whose file is listed already adds nothing.
    inputs.push_unique(file)
  }

  Recipe { name: request.name, program, arguments: request.arguments, inputs }
}

spec fn is_collision(a: [u8], b: [u8]) -> Bool { a != b and sha256.sha256(a) == sha256.sha256(b) }

// The listed inputs, and then a program that's named by a path, unless it's one of them.
spec fn files_of(request: Request, seen: [Sighting]) -> [Contents] {
  all = seen.map(sighting => sighting.contents)
  if request.program.has('/') and all.size > 0 and all[..all.size - 1].has(all[all.size - 1]) {
    all[..all.size - 1]
  } else {
    all
  }
}

// Short of a collision in SHA-256, two callers share a key just if they want the same file.
pub proof fn tells_callers_apart(a: Request, seen_a: [Sighting], b: Request, seen_b: [Sighting]) {
  // A program's path is among what's seen.
  require if a.program.has('/') { seen_a.size > 0 and seen_b.size > 0 }

  spec is_same_file = a.name == b.name
    and a.program == b.program
    and a.arguments == b.arguments
    and files_of(a, seen_a) == files_of(b, seen_b)
    and if a.program.has('/') {
      seen_a[seen_a.size - 1].contents == seen_b[seen_b.size - 1].contents
    }

  claim if is_same_file { key(a, seen_a) == key(b, seen_b) }
  claim if key(a, seen_a) == key(b, seen_b) {
    is_same_file
      or is_collision(bytes.encode(recipe_of(a, seen_a)), bytes.encode(recipe_of(b, seen_b)))
  }

  // The bytes give the recipe back, so no other recipe has the same ones.
  recipe_a = recipe_of(a, seen_a)
  prove bytes.try_decode<Recipe>(bytes.encode(recipe_a)) == recipe_a
}
