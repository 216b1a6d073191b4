// Decides which callers are asking for the same file.
import bytes { Bytes }
import codec
import sha256
import ./inputs { Contents, Sighting }
import ./request { Request }

// All that an output is made from.
data Recipe { name: Text, program: Text, arguments: List<Text>, inputs: List<Contents> }
Recipe is Bytes

// Two different recipes never give the hash the same bytes.
claim every recipe: Recipe { bytes.try_decode<Recipe>(bytes.encode(recipe)) == recipe }

// A recipe's hash, in hex.
pub type Key = Text

pub fn key(request: Request, seen: [Sighting]) -> Key {
  recipe = Recipe {
    name: request.name,
    program: request.program,
    arguments: request.arguments,
    inputs: seen.map(sighting => sighting.contents),
  }

  codec.hex(sha256.sha256(bytes.encode(recipe)))
}
