// Decides the permissions of braille that has none before it to take them from.
import file_details
import unix
import ./book { Book }

// Returns a mode from which the umask is still to be taken, or none if the chapter is gone.
pub fn first_mode(book: Book, chapter: Str) -> Mode? {
  source = try file_details.metadata_in(book.folder, chapter)
  parent = try file_details.metadata_in(book.folder, chapter[..chapter.find_last('/') else 0])

  // A new file gets its folder's group if that has the setgid bit, and otherwise the program's.
  group = if parent.mode & 0o2000 != 0 { parent.group } else { Process.group() }
  mode_for(source.mode, source.group == group)
}

pub type Mode = Int where 0o600 <= it <= 0o666

fn mode_for(chapter_mode: Int, is_same_group: Bool) -> Mode {
  claim if chapter_mode & 0o040 == 0 { result & 0o070 == 0 }
  claim if chapter_mode & 0o004 == 0 { result & 0o007 == 0 }
  claim if chapter_mode & 0o004 == 0 and not is_same_group { result == 0o600 }
  claim if chapter_mode & 0o040 != 0 and chapter_mode & 0o004 != 0 { result == 0o666 }

  others_may_read = chapter_mode & 0o004 != 0

  // To the chapter, any group but its own is among the others.
  group_may_read = chapter_mode & 0o040 != 0 and (is_same_group or others_may_read)
  0o600 + (if group_may_read { 0o060 } else { 0 }) + (if others_may_read { 0o006 } else { 0 })
}
