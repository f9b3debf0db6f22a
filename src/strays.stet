// A stray is displaced braille that's hidden where no turn would find it, as after a crash and a
// rename. It may hold a correction, so it's given a visible name.
import ./book { Book, Listing }
import ./placing
import ./report
import ./retention

// The stuck ones couldn't be given a visible name. A restart tries them again.
pub type Strays { stuck: Set<Text> = Set() }

pub fn Strays.new() -> Strays { Strays {} }

// Brings out each stray, and each retained file that has been written to.
pub fn Strays.recover(edit self, book: Book, listing: Listing) {
  for stray in placing.strays(book, listing) { @show(book, stray, none) }
  for retained in listing.retained {
    review = retention.review(book, retained) catch _ { continue }  // The next sweep tries again.
    if review is not :may_be_corrected { continue }
    chapter = listing.chapters.first_where(name => retained.came_from(book.naming.braille_of(name)))
    @show(book, retained.name, chapter)
  }
}

fn Strays.show(edit self, book: Book, stray: Str, chapter: Text?) {
  if @stuck.has(stray) { return }
  {
    if not placing.put_back(book, stray) { placing.show(book, stray, chapter) }
  } catch e {
    if e.reason is :missing | :canceled { return }
    @stuck.add(stray)
    report.say_stuck(stray)
  }
}
