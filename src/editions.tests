import server/scenarios { read_file_bytes, remove_file, run_command, write_file }
import ./scene { marks, path_of, received, record_for, with_tool }

with scenarios

type Damage = removed | cut_short | altered

test "a file whose record is damaged stays as it is, and another is built" {
  with_tool(() => {
    call = "a in -- steps mark:x copy:marks"
    first = run_command(call)
    record = record_for(path_of(first))
    saved = read_file_bytes(record) else panic("a finished file has a record")
    match each(Damage.all) {
      :removed => remove_file(record)
      :cut_short => write_file(record, saved[..saved.size - 1])
      :altered => write_file(record, saved.replace("/in", "/on"))
    }

    for _ in 0..2 { expect received(run_command(call)) == "xx" }
    expect received(first) == "x"
  })
}

test "a finished file that someone removed is built again" {
  with_tool(() => {
    call = "a in -- steps mark:x copy:in"
    remove_file(path_of(run_command(call)))
    expect received(run_command(call)) == "old" and marks() == "xx"
  })
}
