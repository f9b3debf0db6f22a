// The transcriber's folder: its chapters, their braille, and the records that are kept there.
import io
import json
import system
import ./names { Naming }
import ./records { Digest, Found, Record, digest_of }
import ./retention { Retained }

pub const records_folder = ".fresh-braille"

// `folder` was opened from the path `top`.
pub data Book { top: Path, folder: io.Folder, naming: Naming }

pub spec fn spares_chapters(book: Book, from: Str, to: Str) -> Bool {
  not book.naming.is_chapter(from) and not book.naming.is_chapter(to)
}

pub data Listing {
  chapters: List<Text>,
  unreadable_folders: List<Text>,
  linked_folders: List<Text> = [],
  // The files that aren't there, though something has the name of their braille or their offer.
  absent: List<Text> = [],
  // Braille that a turn displaced, and didn't get to examine.
  asides: List<Text> = [],
  retained: List<Retained> = [],
}

pub fn Book.list(self) -> Listing {
  var unreadable_folders = List<Text>()
  entries = @folder.walk(
    enter: below => not names.is_hidden(below),
    on_failure: (below, _) => unreadable_folders.push(below),
  )
  chapters = entries.filter(entry => entry.stat.kind != :folder and @naming.is_chapter(entry.name))
  links = entries.filter(entry => @is_linked_folder(entry.name, entry.stat.kind))
  present = Set.of(entries.filter(entry => entry.stat.kind != :folder).map(entry => entry.name))
  Listing {
    chapters: chapters.map(entry => entry.name),
    unreadable_folders,
    linked_folders: links.map(entry => entry.name),
    absent: present
      .filter_map(name => @naming.source_of(name))
      .filter(name => not present.has(name)),
    asides: entries.map(entry => entry.name).filter(name => names.is_aside(name)),
    retained: entries.filter_map(entry => Retained.of(entry.name)),
  }
}

// Whether this is a visible link to a folder, or to something out of reach that may be one.
pub fn Book.is_linked_folder(self, name: Str, kind: system.FileKind) -> Bool {
  if kind != :link or names.is_hidden(name) { return false }
  path = @top.inside(name) else panic("a link that was found in the book is inside it")

  // Only the kind of the target is asked for. A circle of links is `invalid`, and leads to nothing.
  target = io.stat(path.any_links()) catch e { return e.reason is not :invalid | :canceled }
  target?.kind == :folder
}

// Returns none if the chapter is gone.
pub fn Book.read_chapter(self, chapter: Str) -> List<u8>? {
  claim if succeeds and result is some(contents) {
    last io.Folder.read(_, name, _) returned bytes and name == chapter and bytes == contents
  }

  // A chapter that can't be read isn't passed over as gone.
  claim if succeeds and result is none {
    any io.Folder.read(_, name, _) failed e {
      name == chapter and e.reason is :missing | :not_folder | :is_folder
    }
  }

  @folder.read(chapter) catch io.Error { reason: :missing | :not_folder | :is_folder, .. } { none }
}

// Whether the chapter still has the contents that were converted.
pub fn Book.still_matches(self, chapter: Str, snapshot: [u8]) -> Bool {
  claim if succeeds and result {
    last io.Folder.read(_, name, _) returned bytes and name == chapter and bytes == snapshot
  }

  contents = @read_chapter(chapter) catch io.Error { reason: :changed, .. } { return false }
  contents is some(current) and current == snapshot
}

pub fn Book.look_at(self, name: Str) -> Found {
  claim if succeeds and result is :file(digest) {
    last io.Folder.read(_, path, _) returned bytes and path == name and digest == digest_of(bytes)
  }

  // What's missing may be replaced, so only the system's own word for that will do.
  claim if succeeds and result is :missing {
    (last io.Folder.stat(_, path) returned none and path == name)
      or any io.Folder.read(_, tried, _) failed e { tried == name and e.reason is :missing }
  }

  stat = @folder.stat(name) else return :missing
  if stat.kind != :file { return :not_a_file }
  contents = @folder.read(name) catch io.Error { reason: :missing, .. } { return :missing }
  :file(digest_of(contents))
}

// An offer that can't be read, or whose name is too long, is no file that the program can use.
pub fn Book.look_at_offer(self, chapter: Str) -> Found {
  @look_at(@naming.offer_of(chapter)) catch io.Error { reason: :denied | :invalid, .. } {
    :not_a_file
  }
}

// The contents of a chapter, its braille and its offer at one moment.
pub data Sight { chapter: Found, braille: Found, offer: Found }

pub fn Book.sight(self, chapter: Str) -> Sight {
  Sight {
    chapter: @look_at(chapter),
    braille: @look_at(@naming.braille_of(chapter)),
    offer: @look_at_offer(chapter),
  }
}

// Stands for a braille file in the names of the program's own files, which mustn't grow too long.
pub fn key_of(braille: Str) -> Digest { digest_of(braille) }

fn record_file(braille: Str) -> Text {
  claim names.is_hidden(result)

  "{records_folder}/{key_of(braille)}.json"
}

// Whether the program has worked on this file as a chapter. It's false if that can't be told.
pub fn Book.has_record(self, chapter: Str) -> Bool {
  @folder.exists(record_file(@naming.braille_of(chapter))) catch _ { false }
}

// A damaged record counts as none. That's the safe side, since without one no file is replaced.
pub fn Book.load_record(self, braille: Str) -> Record {
  claim if succeeds and result != Record {} {
    last io.Folder.read(_, name, _) returned saved
      and name == record_file(braille)
      and json.decode_saved<Record>(saved) == result
  }

  saved = @folder.read(record_file(braille)) catch io.Error { reason: :missing, .. } {
    return Record {}
  }

  json.decode_saved<Record>(saved) catch _ { Record {} }
}

pub fn Book.save_record(self, braille: Str, record: Record) {
  claim if succeeds {
    last io.Folder.save(_, name, saved, _, is_synced) returned _
      and name == record_file(braille)
      and saved == json.encode(record)
      and is_synced
  }

  @folder.make_folders(records_folder)  // Someone may have removed it since the last time.
  @folder.save(record_file(braille), json.encode(record))
}
