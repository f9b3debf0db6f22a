// A leftover is braille, or an offer, that stays under a gone chapter's name. It would still be
// embossed, so the transcriber hears of it.
import ./book { Book, Listing }
import ./placing
import ./refresh
import ./report

// The files that are known to stay. Each is named as it joins them, so once for as long as it
// stays.
pub type Leftovers { staying: Set<Text> = Set() }

pub fn Leftovers.new() -> Leftovers { Leftovers {} }

pub fn Leftovers.add(edit self, file: Str) {
  if @staying.add(file) { report.say_leftover(file) }
}

// Makes whatever this chapter leaves from now on news again.
pub fn Leftovers.forget(edit self, book: Book, chapter: Str) {
  for file in book.naming.outputs_of(chapter) { @staying.swap_remove(file) }
}

// Notes what's left of a chapter that has just been cleared away.
pub fn Leftovers.note_cleared(edit self, book: Book, chapter: Str) {
  files = left_by(book, chapter)
  for file in book.naming.outputs_of(chapter) {
    if files.has(file) { @add(file) } else { @staying.swap_remove(file) }
  }
}

// Returns what stays of every gone chapter, and not what's only waiting to be cleared away. A file
// that has outlasted a clearing stays even if it's the program's own, since something holds it up.
pub fn Leftovers.find(self, book: Book, listing: Listing) -> List<Text> {
  gone = Set.of(listing.absent)
    .keys()
    .filter(name => book.naming.is_chapter(name) or book.has_record(name))
  gone.flat_map(
    chapter => left_by(book, chapter)
      .filter(file => @staying.has(file) or (placing.is_kept(book, chapter, file) catch _ { true }))
  )
}

// Returns the files that a chapter has left to be embossed, if it's gone.
fn left_by(book: Book, chapter: Str) -> List<Text> {
  if not refresh.is_gone(book, chapter) { return [] }
  book.naming.outputs_of(chapter).filter(file => {
    found = book.folder.stat(file) catch _ { none }  // An offer's name may be too long.
    found is some(stat) and stat.kind != :folder
  })
}
