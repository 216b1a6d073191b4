// What a caller asks for, as its command line says.
import system

// An output's name, which is also the name of its file.
pub type Name = Text where is_file_name(it)

// If it `is_fresh`, no file that's finished already will do.
pub data Request {
  name: Name,
  inputs: List<Text>,
  program: Text,
  arguments: List<Text>,
  is_fresh: Bool = false,
}

// Any other program is looked up in PATH.
pub fn Request.has_program_path(self) -> Bool { @program.has('/') }

// The inputs that are listed, and then the program's path. That's here even if its file is listed,
// since this may be another way to the file, and it's the one that the command takes.
pub fn Request.all_inputs(self) -> List<Text> {
  if @has_program_path() { @inputs + [@program] } else { @inputs }
}

pub table Mistake | message: Str {
  no_name         | "the output needs a name"
  bad_name        | "the output's name has to be a file name, with no slash and no dash at its start"
  no_command      | "a command is needed, after --"
}

// A name that starts with a dash is far more likely to be a mistyped option.
fn is_file_name(text: Str) -> Bool {
  system.FileName.of(text) is not none and not text.starts_with("-")
}

// Reads `[--fresh] NAME [INPUT...] -- COMMAND [ARGUMENT...]`.
pub fn parse(words: [Text]) -> Request {
  // No word is dropped or moved, and the command starts at the first `--`.
  claim if succeeds {
    options: List<Text> = if result.is_fresh { ["--fresh"] } else { [] }
    words == options + [result.name] + result.inputs + ["--", result.program] + result.arguments
      and not result.inputs.has("--")
  }

  dashes = words.find("--") else fail Mistake.no_command

  // With no name after it, `--fresh` is a bad name like any other that starts with a dash.
  is_fresh = words[..dashes] is ["--fresh", _, ..]
  start = if is_fresh { 1 } else { 0 }
  name = words[start..dashes].first() else fail Mistake.no_name
  program = words.get(dashes + 1) else fail Mistake.no_command
  Request {
    name: Name.of(name) else fail Mistake.bad_name,
    inputs: copy words[start + 1..dashes],
    program,
    arguments: copy words[dashes + 2..],
    is_fresh,
  }
}

expect parse(["a", "in", "--", "git", "log", "--", "x"])
  == Request { name: "a", inputs: ["in"], program: "git", arguments: ["log", "--", "x"] }

expect parse(["--", "true"]) fails Mistake.no_name
expect parse([each("", ".", "..", "a/b", "-v"), "--", "true"]) fails Mistake.bad_name
expect parse(["a", "true"]) fails Mistake.no_command
expect parse(["a", "--"]) fails Mistake.no_command

expect parse(["--fresh", "a", "in", "--", "true"])
  == Request { name: "a", inputs: ["in"], program: "true", arguments: [], is_fresh: true }

expect parse(["a", "--fresh", "--", "gen", "--fresh"])
  == Request { name: "a", inputs: ["--fresh"], program: "gen", arguments: ["--fresh"] }

expect parse(["--fresh", "--", "true"]) fails Mistake.bad_name
expect parse(["--fresh", each("--fresh", "--inputs"), "a", "--", "true"]) fails Mistake.bad_name
expect parse(["--fresh", each("a", "--", "--help")]) fails Mistake.no_command
