// Decides the permissions of braille that has none before it to take them from, and keeps an offer
// as private as the braille that it's to replace.
import file_details
import unix
import ./book { Book }
import ./records { Access }

// Returns a mode from which the umask is still to be taken, or none if the chapter is gone.
pub fn first_mode(book: Book, chapter: Str) -> Mode? {
  source = try file_details.metadata_in(book.folder, chapter)
  parent = try file_details.metadata_in(book.folder, chapter[..chapter.find_last('/') else 0])

  // A new file gets its folder's group if that has the setgid bit, and otherwise the program's.
  group = if parent.mode & 0o2000 != 0 { parent.group } else { Process.group() }
  mode_for(source.mode, source.group == group)
}

pub type Mode = Int where 0o600 <= it <= 0o666

fn mode_for(chapter_mode: Int, is_same_group: Bool) -> Mode {
  claim if chapter_mode & 0o040 == 0 { result & 0o070 == 0 }
  claim if chapter_mode & 0o004 == 0 { result & 0o007 == 0 }
  claim if chapter_mode & 0o004 == 0 and not is_same_group { result == 0o600 }
  claim if chapter_mode & 0o040 != 0 and chapter_mode & 0o004 != 0 { result == 0o666 }

  others_may_read = chapter_mode & 0o004 != 0

  // To the chapter, any group but its own is among the others.
  group_may_read = chapter_mode & 0o040 != 0 and (is_same_group or others_may_read)
  0o600 + (if group_may_read { 0o060 } else { 0 }) + (if others_may_read { 0o006 } else { 0 })
}

// Returns none unless it's a regular file.
pub fn access_to(book: Book, name: Str) -> Access? {
  file = try file_details.metadata_in(book.folder, name)
  if file.kind == :file { Access { mode: file.mode, group: file.group } } else { none }
}

// Takes from a file whatever it gives the group or others beyond `limit`, and returns whether it
// had any.
pub fn restrict(book: Book, name: Str, limit: Access?) -> Bool {
  claim before file_details.set_metadata(_, changed, given) {
    changed == name
      and last access_to(_, seen) returned some(held)
      and seen == name
      and limit is some(allowed)
      and given == restricted(held, allowed)
  }

  claim never uses files except [files.read, file_details.set_metadata]

  allowed = limit else return false
  held = access_to(book, name) else return false
  mode = restricted(held, allowed)
  if mode == held.mode { return false }
  file_details.set_metadata(book.folder, name, mode: mode)
  true
}

fn restricted(held: Access, limit: Access) -> Int {
  // Nobody gains anything, and the group and others have nothing that the limit lacks.
  claim result & ~held.mode == 0 and result & 0o077 & ~limit.mode == 0

  // Nothing else is lost.
  claim result & 0o7700 == held.mode & 0o7700
  claim if held.group == limit.group { result & 0o077 == held.mode & limit.mode & 0o077 }

  // With two groups, anyone may be in the group of one file and among the others of the other.
  common = (limit.mode >> 3) & limit.mode & 0o7
  allowed = if held.group == limit.group { limit.mode & 0o077 } else { (common << 3) | common }
  held.mode & (0o7700 | allowed)
}
