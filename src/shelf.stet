// A shelf is the folder done/KEY, which has the editions of one key. ED is an edition's ID.
//
//   ED/NAME    A finished output. It arrives by a rename, and is never replaced.
//   ED.inputs  The record of what that edition was made from.
//   ED.fresh   Says that its file, while it's there, replaces all the editions before it.
import codec
import io
import sha256
import system
import ./older
import ./recipe { Key, is_key }
import ./store { Store, id_bytes, is_id }

// `name` is that of the output, and so of each edition's file.
pub data Shelf { store: Store, key: Key, name: Text }

// The number puts a key's editions in order. The fingerprint is that of the edition's record, so
// even after a power cut has lost a file, its path isn't used for one with other inputs.
pub data EditionId { number: Int, fingerprint: Text }

pub fn edition_id(number: Int, record: [u8]) -> EditionId {
  EditionId { number, fingerprint: codec.hex(sha256.sha256(record)[..id_bytes]) }
}

fn EditionId.file_name(self) -> Text { "{@number}-{@fingerprint}" }

fn parse_edition_id(file_name: Str) -> EditionId? {
  (digits, some(fingerprint)) = file_name.cut('-') else return none
  id = EditionId { number: try Size.of(try digits.to_int()), fingerprint }
  if is_id(fingerprint) and id.file_name() == file_name { id } else { none }
}

fn Shelf.folder(self) -> Path { "{@store.root}/done/{@key}" }

fn Shelf.edition_folder(self, id: EditionId) -> Path { "{@folder()}/{id.file_name()}" }

pub fn Shelf.finished(self, id: EditionId) -> Path { "{@edition_folder(id)}/{@name}" }

pub fn Shelf.record_file(self, id: EditionId) -> Path { "{@folder()}/{id.file_name()}.inputs" }

pub fn Shelf.fresh_mark(self, id: EditionId) -> Path { "{@folder()}/{id.file_name()}.fresh" }

// Reads the path of a finished file, which may be in any store.
pub fn place_of(real_path: Str) -> (Shelf, EditionId)? {
  (edition_folder, some(name)) = real_path.cut_last('/') else return none
  (key_folder, some(edition)) = edition_folder.cut_last('/') else return none
  (section, some(key)) = key_folder.cut_last('/') else return none
  root = system.any_path(try section.strip_suffix("/done"))
  if not (is_key(key) or older.is_long_key(key)) { return none }
  (Shelf { store: Store.at(root), key, name }, try parse_edition_id(edition))
}

// The newest comes first. One whose builder was killed may have no file.
pub fn Shelf.edition_ids(self) -> List<EditionId> {
  claim if succeeds {
    every i in 0..result.size {
      result[i].number >= 0 and every j in i..result.size { result[j].number <= result[i].number }
    }
  }

  names = io.list_names(@folder()) catch io.Error { reason: :missing, .. } { return [] }
  names.filter_map(name => parse_edition_id(name)).sorted_by(id => id.number).reversed()
}

pub fn Shelf.has_finished(self, id: EditionId) -> Bool {
  claim if succeeds {
    last io.exists(path) returned found and identical(path, @finished(id)) and result == found
  }

  io.exists(@finished(id))
}

pub fn Shelf.is_marked_fresh(self, id: EditionId) -> Bool { io.exists(@fresh_mark(id)) }

pub fn Shelf.mark_fresh(self, id: EditionId) {
  io.make_folders(@folder())
  io.save(@fresh_mark(id), "")
}

pub fn Shelf.unmark_fresh(self, id: EditionId) {
  if @is_marked_fresh(id) { io.remove(@fresh_mark(id)) }
}

// The rename syncs the draft first, so not even a power cut leaves a part of it as finished.
pub fn Shelf.publish(self, draft: Path, id: EditionId, record: [u8]) {
  claim never uses files except [io.make_folders, io.save, io.rename_new]
  claim before io.rename_new(from, to, is_durable) {
    identical(from, draft) and identical(to, @finished(id)) and is_durable
  }

  // Nor does it leave the file without its record.
  claim before io.rename_new(_, _, _) {
    last io.save(path, saved, true) returned _
      and identical(path, @record_file(id))
      and saved == record
  }

  claim if succeeds { io.rename_new returned _ }

  io.make_folders(@edition_folder(id))
  io.save(@record_file(id), record)
  io.rename_new(draft, @finished(id))
}
