// Decides which callers are asking for the same file.
import bytes { Bytes }
import codec
import sha256
import ./inputs { Contents, Sighting }
import ./request { Request }

// All that an output is made from.
data Recipe { name: Text, program: Text, arguments: List<Text>, inputs: List<Contents> }
Recipe is Bytes

// Two different recipes never give the hash the same bytes.
claim every recipe: Recipe { bytes.try_decode<Recipe>(bytes.encode(recipe)) == recipe }

// A recipe's hash, in hex.
pub type Key = Text

pub fn key(request: Request, seen: [Sighting]) -> Key {
  codec.hex(sha256.sha256(bytes.encode(recipe_of(request, seen))))
}

fn recipe_of(request: Request, seen: [Sighting]) -> Recipe {
  Recipe {
    name: request.name,
    program: request.program,
    arguments: request.arguments,
    inputs: seen.map(sighting => sighting.contents),
  }
}

spec fn is_collision(a: [u8], b: [u8]) -> Bool { a != b and sha256.sha256(a) == sha256.sha256(b) }

// Short of a collision in SHA-256, two callers share a key just if they want the same file.
pub proof fn tells_callers_apart(a: Request, seen_a: [Sighting], b: Request, seen_b: [Sighting]) {
  spec is_same_file = a.name == b.name
    and a.program == b.program
    and a.arguments == b.arguments
    and seen_a.map(sighting => sighting.contents) == seen_b.map(sighting => sighting.contents)

  claim if is_same_file { key(a, seen_a) == key(b, seen_b) }
  claim if key(a, seen_a) == key(b, seen_b) {
    is_same_file
      or is_collision(bytes.encode(recipe_of(a, seen_a)), bytes.encode(recipe_of(b, seen_b)))
  }

  // The bytes give the recipe back, so no other recipe has the same ones.
  recipe_a = recipe_of(a, seen_a)
  prove bytes.try_decode<Recipe>(bytes.encode(recipe_a)) == recipe_a
}
