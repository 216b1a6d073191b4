// What a long history of earlier files costs.
import sim
import server/scenarios { run_command, write_file }
import ./scene { marks, received, with_tool }

with scenarios

const input_count = 20

// An earlier file's record has to be found and read. That's far fewer than its inputs.
const operations_for_a_record = 12

type Input = Int where 0 <= it < input_count
type Edits = List<Input> where 1 <= it.size <= 6

fn operations_of(call: Str) -> Int {
  before = sim.file_operations()
  expect received(run_command(call)) == "lib"
  sim.file_operations() - before
}

test "whichever inputs were edited, an earlier file adds no work for each of them" (edits: Edits) {
  with_tool(() => {
    names = List.filled_by(input_count, i => "src/{i}")
    write_file("lib.inputs", names.join(" "))
    write_file("lib.steps", "write:lib")
    for name in names { write_file(name, "first") }

    call = "app -- steps mark:x need:lib"
    first_build = operations_of(call)
    first_reuse = operations_of(call)
    for earlier, input in edits {
      write_file(names[input], "edit {earlier}")

      // A builder looks before and after it has its turn.
      look = first_reuse + (earlier + 1) * operations_for_a_record
      expect operations_of(call) <= first_build + 2 * look
    }

    for name in names { write_file(name, "first") }
    expect operations_of(call) <= first_reuse + edits.size * operations_for_a_record
    expect marks().size == edits.size + 1
  })
}
