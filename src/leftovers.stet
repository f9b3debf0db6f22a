// A leftover is braille, or an offer, that stays under a gone chapter's name. It would still be
// embossed, so the transcriber hears of it.
import ./book { Book, Listing }
import ./names { Output }
import ./placing
import ./refresh
import ./report

// The files that are known to stay. Each is named as it joins them, so once for as long as it
// stays.
pub type Leftovers { staying: Set<Text> = Set() }

pub fn Leftovers.new() -> Leftovers { Leftovers {} }

pub fn Leftovers.add(edit self, file: Str) {
  if @staying.add(file) { report.say_leftover(file) }
}

// Makes whatever this chapter leaves from now on news again.
pub fn Leftovers.forget(edit self, book: Book, chapter: Str) {
  for output in Output.all { @staying.swap_remove(book.naming.name_of(chapter, output)) }
}

// Notes what's left of a chapter that has just been cleared away.
pub fn Leftovers.note_cleared(edit self, book: Book, chapter: Str) {
  left = left_by(book, chapter)
  for output in Output.all {
    file = book.naming.name_of(chapter, output)
    if left.has(output) { @add(file) } else { @staying.swap_remove(file) }
  }
}

// Returns what stays of every gone chapter, and not what's only waiting to be cleared away. A file
// that has outlasted a clearing stays even if it's the program's own, since something holds it up.
pub fn Leftovers.find(self, book: Book, listing: Listing) -> List<Text> {
  gone = Set.of(listing.absent)
    .keys()
    .filter(name => book.naming.is_chapter(name) or book.has_record(name))
  gone.flat_map(chapter => left_by(book, chapter).filter_map(output => {
    file = book.naming.name_of(chapter, output)
    stays = @staying.has(file) or (placing.is_kept(book, chapter, output) catch _ { true })
    if stays { file } else { none }
  }))
}

// Returns what a chapter has left to be embossed, if it's gone.
fn left_by(book: Book, chapter: Str) -> List<Output> {
  if not refresh.is_gone(book, chapter) { return [] }
  Output.all.filter(output => {
    // An offer's name may be too long.
    found = book.folder.stat(book.naming.name_of(chapter, output)) catch _ { none }
    found is some(stat) and stat.kind != :folder
  })
}
