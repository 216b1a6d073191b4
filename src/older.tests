import bytes
import server/scenarios { write_file }
import ./calls { Call, Parent }
import ./inputs
import ./request
import ./scene { with_tool }
import ./shelf { edition_id }
import ./store { Store }
import ./work { WorkArea }
import ./workshop { Workshop }

with scenarios

fn call_in(kept: Store, parent: Parent? = none) -> Call {
  Call { store: kept, request: request.parse(["a", "--", "true"]), key: "key", parent }
}

fn publish(call: Call, number: Int, record: Record) -> EditionId {
  saved = bytes.encode(record)
  id = edition_id(number, saved)
  write_file("draft", "")
  call.shelf().publish("draft", id, saved)
  id
}

fn seen_at(path: Text) -> List<Followed> { followed.as_seen([path], inputs.survey([path])) }

test "an edition with no lenders on record is only for calls within the scratch folder it follows" {
  with_tool(() => {
    kept = Store.open("store")
    lender = Workshop.open(WorkArea { store: kept, name: "debug" }, none)
    path = "{lender.scratch().display()}/conf"
    write_file(path, "debug")
    (inside, outside) = (call_in(kept, Parent.find(kept, "debug")), call_in(kept))
    id = publish(inside, 1, Record { name: "a", own: [], followed: seen_at(path) })
    expect editions.find(inside)?.id == id and editions.find(outside) is none
  })
}

test "a fresh file that has no mark still replaces the one that it names, and no other" {
  with_tool(() => {
    call = call_in(Store.open("store"))
    plain = Record { name: "a", own: [] }
    first = publish(call, 1, plain)
    second = publish(call, 2, plain)
    third = publish(call, 3, Record { ..plain, followed: seen_at("in"), replaces: second })
    expect editions.find(call)?.id == third

    write_file("in", "new")
    expect editions.find(call)?.id == first
  })
}
