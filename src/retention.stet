// Where Linux can't say whether a displaced file is open, an editor may still save a correction
// into it. So it's retained for a day, hidden. Its name says what it held and since when, so one
// rename records all that, and neither a crash nor a lost record can make the program forget it.
import io
import ./book { Book, key_of }
import ./names
import ./records { Digest }

const period = 24h

pub type Retained { pub readonly name: Text, digest: Digest, since: Moment }
  claim names.is_hidden(@name)

fn name_for(braille: Str, digest: Digest, since: Moment) -> Text {
  claim names.is_hidden(result)

  names.hidden_beside(braille, "fresh-braille-{key_of(braille)}.{digest}.{since.ms()}.retained")
}

// Returns none if this isn't a name that `retain` gives.
pub fn Retained.of(name: Str) -> Retained? {
  (before_time, some(time)) = (try name.strip_suffix(".retained")).cut_last('.') else return none
  (stem, some(digest)) = before_time.cut_last('.') else return none
  if not names.is_hidden(name) or not stem.contains(".fresh-braille-") { return none }
  Retained { name, digest, since: try Moment.checked_from_ms(try time.to_int()) }
}

pub fn Retained.came_from(self, braille: Str) -> Bool {
  @name == name_for(braille, @digest, @since)
}

// Starts the day of a file that was displaced from `braille`, and was last seen to hold `digest`.
pub fn retain(book: Book, displaced: Str, braille: Str, digest: Digest) {
  // It replaces nothing, and its day doesn't begin early.
  claim before io.Folder.rename_new(_, from, to) {
    from == displaced
      and last name_for(_, held, since) returned name
      and to == name
      and held == digest
      and last Clock.now returned time
      and since >= time
  }

  claim before io.Folder.rename_new(_, _, to) { names.is_hidden(to) }
  claim never uses files except [files.read, io.Folder.rename_new]

  now = Clock.now()
  var since = now
  while book.folder.exists(name_for(braille, digest, since)) {
    invariant since >= now

    since += 1ms
  }

  book.folder.rename_new(displaced, name_for(braille, digest, since))
}

pub type Review = may_be_corrected | unchanged | gone

// Looks at a retained file, and removes it if it has lasted its day unchanged.
pub fn review(book: Book, retained: Retained) -> Review {
  claim before io.Folder.remove(_, removed, _) {
    removed == retained.name
      and not book.naming.is_chapter(removed)
      and last Book.look_at(_, seen) returned found
      and seen == removed
      and found == :file(retained.digest)
      and last Clock.now returned now
      and now - retained.since >= 24h
  }

  // The other way around, a save in the day's last instant could fall between the two.
  claim before Clock.now() { Book.look_at never called }

  // A change is never overlooked.
  claim if succeeds and result is not :may_be_corrected {
    last Book.look_at(_, seen) returned found
      and seen == retained.name
      and (found is :missing or found == :file(retained.digest))
  }

  claim never uses files except [files.read, io.Folder.remove]

  is_over = Clock.now() - retained.since >= period
  found = book.look_at(retained.name) catch io.Error { reason: :denied | :changed, .. } {
    return :may_be_corrected
  }

  if found is :missing { return :gone }
  if found != :file(retained.digest) { return :may_be_corrected }
  if not is_over { return :unchanged }
  book.folder.remove(retained.name, durable: false)
  :gone
}
