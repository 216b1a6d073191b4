// The exceptions that are made for stores that earlier versions of the tool have used. A store
// that's only been used by version 0007 or later needs none of them.
//
// The tool has no version numbers. So each version is known here by the last file that it had in
// saved/, and by the commit that ended what it did.
//
//   Version         What it left in a store                     Until    The exception
//   0001            Keys of 80 digits                           4d86169  `is_long_key`
//   0003 to 0005    Records and outcomes that have no lenders   6d3743f  `search_for_lenders`
//   0005 and 0006   Fresh files that have no mark               1943415  `note_replaced`
//
// Version 0001 kept no records either. Its files need no exception, since their keys are never made
// now, so they're never looked for.
import codec
import ./editions { Record }
import ./followed { Followed }
import ./shelf { EditionId }
import ./workshop

// Before outputs followed inputs, a key could end with the position of the program among the
// inputs. The waits of that version's calls still count, and README.md lists such names as the
// tool's.
pub fn is_long_key(text: Str) -> Bool { text.size == 80 and codec.from_hex(text) is not none }

// Before a scratch folder's files were kept from other builds, no builder worked out its lenders.
// So this walks the way to each input on the disk, as a builder does now. It returns none if a way
// breaks off, and then nobody else may have that file.
pub fn search_for_lenders(inputs: [Followed]) -> List<Text>? {
  workshop.lenders_of(inputs) catch _ { return none }
}

// The first version of `--fresh` left no mark. Its record names the one edition that fitted then,
// and its file replaces just that one.
pub fn note_replaced(edit replaced: Set<EditionId>, record: Record) {
  if record.replaces is some(earlier) { replaced.add(earlier) }
}
