// An edition is one of the files that have been finished for a key. Each has a record of what it
// was made from, which is saved first, so the file's own arrival is what makes it count.
//
// A call gets the newest edition whose followed inputs are all the same, and whose lenders it's
// within. A *lender* is a workshop whose scratch folder is on the way to one of those inputs. An
// edition is *fresh* if its shelf has a mark for it, and then none before it is given out.
//
// Every exception to that goes through older.stet, which says which stores need it.
import bytes { Bytes }
import file_details
import io
import ./calls { Call }
import ./followed { Checker, Followed, were_found_same }
import ./inputs { Contents }
import ./older
import ./shelf { EditionId, Shelf, edition_id, place_of }

// A builder always gives `lenders`, and never `replaces`. For the records that differ, see
// older.stet.
pub data Record {
  name: Text,
  own: List<Contents>,
  followed: List<Followed> = [],
  replaces: EditionId? = none,
  lenders: List<Text>? = none,
}

Record is Bytes

// A record is read as it was written.
claim every record: Record { bytes.try_decode<Record>(bytes.encode(record)) == record }

pub data Edition { id: EditionId, followed: List<Followed> }

// `call` is within the lenders of a file that follows `inputs`, as they were given or searched for.
pub spec fn was_found_within(call: Call, lenders: List<Text>?, inputs: [Followed]) -> Bool {
  if lenders is some(given) {
    call.is_within(given)
  } else {
    any older.search_for_lenders(searched) returned some(found) {
      searched == inputs and call.is_within(found)
    }
  }
}

spec fn was_found_outside(call: Call, record: Record) -> Bool {
  if record.lenders is some(given) {
    not call.is_within(given)
  } else {
    any older.search_for_lenders(searched) returned found {
      searched == record.followed and if found is some(ids) { not call.is_within(ids) }
    }
  }
}

// A mark or a record only replaces an edition if its own file was found.
spec fn was_found_replaced(shelf: Shelf, id: EditionId) -> Bool {
  (any Shelf.is_marked_fresh(_, fresh) returned true {
    fresh.number >= id.number and Shelf.has_finished(shelf, fresh) returned true
  })
    or any read_record(_, newer) returned some(record) {
      record.replaces == id and Shelf.has_finished(shelf, newer) returned true
    }
}

spec fn was_no_fresh_file(shelf: Shelf, id: EditionId) -> Bool {
  Shelf.has_finished(shelf, id) returned false or Shelf.is_marked_fresh(shelf, id) returned false
}

spec fn was_ruled_out(call: Call, id: EditionId) -> Bool {
  Shelf.has_finished(call.shelf(), id) returned false
    or read_record(call.shelf(), id) returned none
    or was_found_replaced(call.shelf(), id)
    or any read_record(_, own) returned some(record) {
      own == id
        and (Checker.first_changed(_, record.followed) returned some(_)
          or was_found_outside(call, record))
    }
}

// Returns the edition that `call` may have, by the rule above.
pub fn find(call: Call) -> Edition? {
  // Its file is there, and each input that its own record follows was found to be the same.
  claim if succeeds and result is some(edition) {
    Shelf.has_finished(call.shelf(), edition.id) returned true
      and last read_record(call.shelf(), edition.id) returned some(record)
      and record.followed == edition.followed
      and were_found_same(edition.followed)
  }

  // The call is within each of that record's lenders.
  claim if succeeds and result is some(edition) {
    last read_record(call.shelf(), edition.id) returned some(record)
      and was_found_within(call, record.lenders, record.followed)
  }

  // No newer file is a fresh one.
  claim if succeeds and result is some(edition) {
    last Shelf.edition_ids(call.shelf()) returned ids and every id in ids {
      id.number <= edition.id.number or was_no_fresh_file(call.shelf(), id)
    }
  }

  // Nothing that a failed or killed build left behind hides an edition that fits.
  claim if succeeds and result is none {
    last Shelf.edition_ids(call.shelf()) returned ids
      and every id in ids { was_ruled_out(call, id) }
  }

  shelf = call.shelf()
  var checker = Checker.new(), replaced = Set<EditionId>()
  listed = shelf.edition_ids()
  for at, id in listed {
    invariant every gone in replaced { was_found_replaced(shelf, gone) }
    invariant every passed in listed[..at] { was_ruled_out(call, passed) }
    invariant every passed in listed[..at] { was_no_fresh_file(shelf, passed) }

    if not shelf.has_finished(id) { continue }

    if read_record(shelf, id) is some(record) {
      older.note_replaced(edit replaced, record)
      if not replaced.has(id) and checker.first_changed(record.followed) is none {
        lenders = record.lenders else older.search_for_lenders(record.followed)
        if lenders is some(ids) and call.is_within(ids) {
          return Edition { id, followed: record.followed }
        }
      }
    }

    if shelf.is_marked_fresh(id) { break }
  }

  none
}

// Returns a number above that of each edition that's finished by now, whether or not it fits.
pub fn next_number(shelf: Shelf) -> Int {
  claim if succeeds {
    last Shelf.edition_ids(shelf) returned ids and every id in ids {
      id.number < result or Shelf.has_finished(shelf, id) returned false
    }
  }

  listed = shelf.edition_ids()
  for at, id in listed {
    invariant every newer in listed[..at] { Shelf.has_finished(shelf, newer) returned false }

    if shelf.has_finished(id) { return id.number + 1 }
  }

  1
}

// Makes `draft` the newest edition. The caller has to hold the lock on its name.
pub fn add(call: Call, draft: Path, record: Record) -> EditionId {
  claim before Shelf.publish(record: saved) { bytes.try_decode<Record>(saved) == record }

  // When the file arrives, it's marked just if it's fresh.
  claim before Shelf.publish(id: published) {
    if call.request.is_fresh {
      Shelf.mark_fresh(call.shelf(), published) returned _ and Shelf.unmark_fresh never called
    } else {
      Shelf.unmark_fresh(call.shelf(), published) returned _ and Shelf.mark_fresh never called
    }
  }

  // The only record that it removes is that of the edition that it failed to publish.
  claim before io.remove(path, _) {
    (any Shelf.publish(id: own_id) failed _ { identical(path, call.shelf().record_file(own_id)) })
      or any Shelf.is_marked_fresh(id: own_id) returned true {
        identical(path, call.shelf().fresh_mark(own_id))
      }
  }

  // Nor does it take the mark off an earlier one.
  claim before Shelf.unmark_fresh(id: unmarked) {
    last next_number(call.shelf()) returned next and unmarked.number == next
  }

  (shelf, is_fresh) = (call.shelf(), call.request.is_fresh)
  saved = bytes.encode(record)
  id = edition_id(next_number(shelf), saved)

  // A fresh builder that was killed may have left a mark with this very ID.
  if is_fresh { shelf.mark_fresh(id) } else { shelf.unmark_fresh(id) }

  shelf.publish(draft, id, saved) catch e {
    // The file has arrived if only the last sync failed, but a failed build replaces nothing.
    if is_fresh { withdraw(shelf, id) }
    fail e
  }

  id
}

// Its file stays, since another caller may have been given the path.
fn withdraw(shelf: Shelf, id: EditionId) {
  {
    shelf.unmark_fresh(id)
    io.remove(shelf.record_file(id))
  } catch e {
    Log.line("build-once: can't withdraw the new file: {e}")
  }
}

// Returns none unless `path` leads to a finished file. That may be in any store.
pub fn record_of(path: Path) -> Record? {
  (shelf, id) = try place_of(io.real_path(path))
  record = try read_record(shelf, id)
  if record.name == shelf.name and io.stat(path)?.kind == :file { record } else { none }
}

// Returns none if it's missing, or isn't the one that the edition was named for.
fn read_record(shelf: Shelf, id: EditionId) -> Record? {
  path = shelf.record_file(id)
  file = file_details.open_regular_file(path) catch io.Error { reason: :missing, .. } {
    return none
  }

  saved = file.read_all()
  if edition_id(id.number, saved) != id { return none }
  bytes.try_decode<Record>(saved)
}
