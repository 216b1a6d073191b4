// An edition is one of the files that have been finished for a key. Each has a record of what it
// was made from, which is saved first, so the file's own arrival is what makes it count.
import bytes { Bytes }
import file_details
import io
import ./calls { Call }
import ./followed { Checker, Followed, were_found_same }
import ./inputs { Contents }
import ./shelf { EditionId, Shelf, edition_id, place_of }
import ./workshop

// Only an older version wrote `replaces`. Its fresh editions have no mark, and replace just that
// one.
pub data Record {
  name: Text,
  own: List<Contents>,
  followed: List<Followed> = [],
  replaces: EditionId? = none,
  lenders: List<Text>? = none,
}

Record is Bytes

// A record is read as it was written.
claim every record: Record { bytes.try_decode<Record>(bytes.encode(record)) == record }

// `lenders` has the ID of each workshop whose scratch folder it follows a path in. It's none if an
// older version built it. `was_built_fresh` is only known to the builder's round.
pub data Edition {
  id: EditionId,
  followed: List<Followed> = [],
  lenders: List<Text>? = none,
  was_built_fresh: Bool = false,
}

// Whether `call` may have it, if that call didn't build it.
pub fn Edition.is_for(self, call: Call) -> Bool {
  claim if @lenders is some(ids) { result == call.is_within(ids) }

  lenders = @lenders else (workshop.lenders_of(@followed) catch _ { return false })
  call.is_within(lenders)
}

// A mark or a record only replaces an edition if its own file was found.
spec fn was_found_replaced(shelf: Shelf, id: EditionId) -> Bool {
  (any Shelf.is_marked_fresh(_, fresh) returned true {
    fresh.number >= id.number and Shelf.has_finished(shelf, fresh) returned true
  })
    or any read_record(_, newer) returned some(record) {
      record.replaces == id and Shelf.has_finished(shelf, newer) returned true
    }
}

spec fn was_no_fresh_file(shelf: Shelf, id: EditionId) -> Bool {
  Shelf.has_finished(shelf, id) returned false or Shelf.is_marked_fresh(shelf, id) returned false
}

spec fn was_ruled_out(shelf: Shelf, id: EditionId) -> Bool {
  Shelf.has_finished(shelf, id) returned false
    or read_record(shelf, id) returned none
    or was_found_replaced(shelf, id)
    or any read_record(_, own) returned some(record) {
      own == id and Checker.first_changed(_, record.followed) returned some(_)
    }
    or any Edition.is_for(lent, _) returned false { lent.id == id }
}

// Returns the newest edition whose followed inputs are all the same, that hasn't been replaced, and
// that's for `call`.
pub fn find(call: Call) -> Edition? {
  // Its file is there, and each input that its own record follows was found to be the same.
  claim if succeeds and result is some(edition) {
    Shelf.has_finished(call.shelf(), edition.id) returned true
      and last read_record(call.shelf(), edition.id) returned some(record)
      and record.followed == edition.followed
      and record.lenders == edition.lenders
      and were_found_same(edition.followed)
  }

  claim if succeeds and result is some(edition) { Edition.is_for(edition, call) returned true }

  // No newer file is a fresh one.
  claim if succeeds and result is some(edition) {
    last Shelf.edition_ids(call.shelf()) returned ids and every id in ids {
      id.number <= edition.id.number or was_no_fresh_file(call.shelf(), id)
    }
  }

  // Nothing that a failed or killed build left behind hides an edition that fits.
  claim if succeeds and result is none {
    last Shelf.edition_ids(call.shelf()) returned ids
      and every id in ids { was_ruled_out(call.shelf(), id) }
  }

  shelf = call.shelf()
  var checker = Checker.new(), replaced = Set<EditionId>()
  listed = shelf.edition_ids()
  for at, id in listed {
    invariant every gone in replaced { was_found_replaced(shelf, gone) }
    invariant every passed in listed[..at] { was_ruled_out(shelf, passed) }
    invariant every passed in listed[..at] { was_no_fresh_file(shelf, passed) }

    if not shelf.has_finished(id) { continue }

    if read_record(shelf, id) is some(record) {
      if record.replaces is some(earlier) { replaced.add(earlier) }
      if not replaced.has(id) and checker.first_changed(record.followed) is none {
        edition = Edition { id, followed: record.followed, lenders: record.lenders }
        if edition.is_for(call) { return edition }
      }
    }

    if shelf.is_marked_fresh(id) { break }
  }

  none
}

// Returns a number above that of each edition that's finished by now, whether or not it fits.
pub fn next_number(shelf: Shelf) -> Int {
  claim if succeeds {
    last Shelf.edition_ids(shelf) returned ids and every id in ids {
      id.number < result or Shelf.has_finished(shelf, id) returned false
    }
  }

  newest = shelf.edition_ids().first_where(id => shelf.has_finished(id))
  (newest?.number else 0) + 1
}

// Makes `draft` the newest edition. The caller has to hold the lock on its name.
pub fn add(call: Call, draft: Path, record: Record) -> Edition {
  claim before Shelf.publish(record: saved) { bytes.try_decode<Record>(saved) == record }

  // When the file arrives, it's marked just if it's fresh.
  claim before Shelf.publish(id: published) {
    if call.request.is_fresh {
      Shelf.mark_fresh(call.shelf(), published) returned _ and Shelf.unmark_fresh never called
    } else {
      Shelf.unmark_fresh(call.shelf(), published) returned _ and Shelf.mark_fresh never called
    }
  }

  claim if succeeds {
    result.lenders == record.lenders and result.was_built_fresh == call.request.is_fresh
  }

  // The only record that it removes is that of the edition that it failed to publish.
  claim before io.remove(path, _) {
    (any Shelf.publish(id: own_id) failed _ { identical(path, call.shelf().record_file(own_id)) })
      or any Shelf.is_marked_fresh(id: own_id) returned true {
        identical(path, call.shelf().fresh_mark(own_id))
      }
  }

  // Nor does it take the mark off an earlier one.
  claim before Shelf.unmark_fresh(id: unmarked) {
    last next_number(call.shelf()) returned next and unmarked.number == next
  }

  (shelf, is_fresh) = (call.shelf(), call.request.is_fresh)
  saved = bytes.encode(record)
  id = edition_id(next_number(shelf), saved)

  // A fresh builder that was killed may have left a mark with this very ID.
  if is_fresh { shelf.mark_fresh(id) } else { shelf.unmark_fresh(id) }

  shelf.publish(draft, id, saved) catch e {
    // The file has arrived if only the last sync failed, but a failed build replaces nothing.
    if is_fresh { withdraw(shelf, id) }
    fail e
  }

  Edition { id, followed: record.followed, lenders: record.lenders, was_built_fresh: is_fresh }
}

// Its file stays, since another caller may have been given the path.
fn withdraw(shelf: Shelf, id: EditionId) {
  {
    shelf.unmark_fresh(id)
    io.remove(shelf.record_file(id))
  } catch e {
    Log.line("build-once: can't withdraw the new file: {e}")
  }
}

// Returns none unless `path` leads to a finished file. That may be in any store.
pub fn record_of(path: Path) -> Record? {
  (shelf, id) = try place_of(io.real_path(path))
  record = try read_record(shelf, id)
  if record.name == shelf.name and io.stat(path)?.kind == :file { record } else { none }
}

// Returns none if it's missing, or isn't the one that the edition was named for.
fn read_record(shelf: Shelf, id: EditionId) -> Record? {
  path = shelf.record_file(id)
  file = file_details.open_regular_file(path) catch io.Error { reason: :missing, .. } {
    return none
  }

  saved = file.read_all()
  if edition_id(id.number, saved) != id { return none }
  bytes.try_decode<Record>(saved)
}
