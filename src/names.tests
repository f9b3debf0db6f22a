fn usual() -> Naming {
  Naming.of(usual_types, "brf") else panic("brf isn't a usual type")
}

test "documents are chapters, in any folder and in either case" {
  expect usual().is_chapter(each("cells.txt", "volume 1/cells.docx", "CELLS.TXT", "1.2 cells.md"))
}

test "braille, pictures and editors' scratch files aren't chapters" {
  expect not usual().is_chapter(
    each(
      "cells.txt.brf",
      "cells.png",
      "txt",
      "",
      "4913",
      "cells.txt~",
      "#cells.txt#",
      ".#cells.txt",
      ".cells.txt.swp",
      "~$cells.docx",
      "cells.txt.tmp",
      ".git/notes.txt",
      "a/.old/cells.txt",
      "notes.txt/cover",
    )
  )
}

test "a chapter and its braille both lead to the chapter" {
  expect usual().braille_of("a/cells.txt") == "a/cells.txt.brf"
  expect usual().chapter_of(each("a/cells.txt", "a/cells.txt.brf")) == "a/cells.txt"
  expect usual().chapter_of(each("cells.brf", "cells.txt.brf.brf", "cells.png")) is none
}

test "braille can't have a chapter's type" { expect Naming.of(["txt", "brf"], "brf") is none }

test hidden_beside {
  "a.txt", "x"       => ".x"
  "v1/v2/a.txt", "x" => "v1/v2/.x"
}

test "an offer leads to its chapter" {
  expect usual().offer_of("a/cells.txt") == "a/cells.txt.to-check.brf"
  expect usual().chapter_of("a/cells.txt.to-check.brf") == "a/cells.txt"
  expect usual().chapter_of(each("cells.txt.to-check", "cells.to-check.brf")) is none
}
