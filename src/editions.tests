import server/scenarios { read_file_bytes, remove_file, run_command, write_file }
import ./calls { Parent }
import ./request
import ./scene { marks, path_of, received, with_tool }
import ./store { Store }
import ./work { WorkArea }
import ./workshop { Workshop }

with scenarios

type Damage = removed | cut_short | altered

test "a file whose record is damaged stays as it is, and another is built" {
  with_tool(() => {
    call = "a in -- steps mark:x copy:marks"
    first = run_command(call)
    record = "{path_of(first).cut_last('/').0}.inputs"
    saved = read_file_bytes(record) else panic("a finished file has a record")
    match each(Damage.all) {
      :removed => remove_file(record)
      :cut_short => write_file(record, saved[..saved.size - 1])
      :altered => write_file(record, saved.replace("/in", "/on"))
    }

    for _ in 0..2 { expect received(run_command(call)) == "xx" }
    expect received(first) == "x"
  })
}

test "a finished file that someone removed is built again" {
  with_tool(() => {
    call = "a in -- steps mark:x copy:in"
    remove_file(path_of(run_command(call)))
    expect received(run_command(call)) == "old" and marks() == "xx"
  })
}

fn call_for_a(kept: Store, parent: Parent? = none) -> Call {
  Call { store: kept, request: request.parse(["a", "--", "true"]), key: "key", parent }
}

test "an older version's edition is only for calls within the scratch folder that it follows" {
  with_tool(() => {
    kept = Store.open("store")
    lender = Workshop.open(WorkArea { store: kept, name: "debug" }, none)
    path = "{lender.scratch().display()}/conf"
    write_file(path, "debug")
    edition = Edition {
      id: edition_id(1, ""),
      followed: followed.as_seen([path], inputs.survey([path])),
    }

    expect edition.is_for(call_for_a(kept, Parent.find(kept, "debug")))
    expect not edition.is_for(call_for_a(kept))
  })
}

fn publish(kept: Store, number: Int, record: Record) -> EditionId {
  saved = bytes.encode(record)
  id = edition_id(number, saved)
  write_file("draft", "")
  call_for_a(kept).shelf().publish("draft", id, saved)
  id
}

test "an older version's fresh file still replaces the one that it names, and no other" {
  with_tool(() => {
    kept = Store.open("store")
    seen = followed.as_seen(["in"], inputs.survey(["in"]))
    first = publish(kept, 1, Record { name: "a", own: [] })
    second = publish(kept, 2, Record { name: "a", own: [] })
    third = publish(kept, 3, Record { name: "a", own: [], followed: seen, replaces: second })
    expect find(call_for_a(kept))?.id == third

    write_file("in", "new")
    expect find(call_for_a(kept))?.id == first
  })
}
