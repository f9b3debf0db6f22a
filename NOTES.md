# Notes

## Rules that must always hold
The limits in README.md are the known cases where the program falls short of them.

1. Braille that I corrected by hand, or an offer that I changed, is never overwritten or removed,
   even if I save it at the last instant, and doesn't stay hidden.
2. My braille file is always whole, and so is an offer. A converter that fails or hangs leaves the
   last good one, and so does a crash.
3. Every edit is converted once it has settled, whatever its timestamp and however it was saved.
   Braille or an offer made from a chapter that I've changed since is thrown away, and made again.
4. The program's own writes never set off another conversion.
5. My chapters are never changed.
6. When a chapter's braille can't be brought up to date, I'm told which chapter, in a plain line.
   Nor is one left out of the tally in silence because its folder is a link.
7. Braille that the program remembers making, and an offer that I accept, are only up to date for
   the chapter and command that they came from. Earlier braille only passes if the converter would
   make just that now, or I've accepted it as this version's offer.
8. Each correction that the program has seen is either in the offer, byte for byte, or I'm told that
   it isn't, even if I accept first. The program makes no other change to the conversion.
9. A chapter that's still there isn't left without its braille by the clearing away of gone ones.
10. I'm told what becomes of a gone chapter's braille: once if it's removed, and if it's kept, it's
    never left to be embossed in silence.
11. The copies that the program keeps are for me alone to read. Accepting an offer never gives the
    group or others more than my braille did, as the program last saw it.

## Other rules
These are the ones that neither SPEC.md nor README.md gives.

### Watching
- One copy watches a folder at a time. Another may watch a folder inside or around it. Each has its
  own records, so if their braille differs, one takes the other's for a hand correction.
- It exits with 2 for a wrong command line or a missing converter, and with 1 if it can't watch the
  folder or the folder goes. SIGTERM and SIGHUP stop it as Ctrl-C does, and it ends by that signal.
- The first tally comes once every chapter has had a turn, and says how the book stands just then.
- Chapters take turns in the order they settle. One that was written to but is still open settles
  five times as long. Each is also compared once a minute, for edits that Linux doesn't report.
- A chapter counts as out of date if it or its braille can't be read. That braille is kept.
- A folder that can't be read or is a link is named once, within a minute and before the first
  tally, and again at a stop. A link counts as a folder if Linux won't say what it leads to, and as
  a chapter too if it has a chapter's name. Links that are neither are ignored.
- A file that's skipped as a report is named once, and again at a stop. The letters and digits that
  make its name part of a longer one are those of any script, in UTF-8, with their accents.

### Converting
- The converter starts in the program's working folder. Its snapshot is called `chapter`, with the
  real extension, and is in a private folder under TMPDIR, which only a kill leaves behind.
- Blank braille from a chapter that isn't blank is a failure. So is a converter whose helpers are
  still running two seconds after it exits.
- A failed converter is also run again when the chapter or its braille changes, or at a restart. A
  file problem other than denied access is tried again each minute. If it's in the temporary folder,
  a second line says so.
- A conversion is only placed or offered once its copy is kept. A damaged copy counts as none, and
  so does a damaged record. A gone chapter's copies and record stay.

### Replacing braille
- Braille with no record, as from before the program or after a rename, is protected like a
  correction, unless it's byte for byte what the converter makes from the chapter.
- Braille or an offer that's open for writing isn't replaced or cleared away until it's closed. But
  an offer that's open when its chapter becomes up to date is kept and announced, as if changed.
- Where a disk can't exchange two files in one step, as NFS can't, there's no braille or offer for
  an instant as it's replaced, or after a crash until the restart.
- Braille that's deleted in the instant after it was placed gets the one before it back first, which
  passes on its permissions.
- A correction that was displaced at the last instant is put back. If it can't be, it's kept as
  `CHAPTER.corrected-1.brf`, or in its folder as `recovered-1.brf` if its chapter is no longer
  there. I'm told, within a minute or at the next start. If it can't be moved, I hear its hidden
  name once.
- Braille that's kept hidden for a day is compared each minute, at a start and at a stop. It counts
  as corrected if access to it is denied. If it's unchanged after 24 hours by the machine's clock,
  it's removed in silence.
- Besides its last 100 different results, a record has as many that a crash or a failure left in
  doubt. If one comes back, the chapter is converted for comparison. Braille counts as the latest
  until its successor has been seen in place, so after a crash in that instant it's replaced again.

### Offers
- A line includes its line feed. Where lines can be matched in several ways, two runs that could be
  one count as one correction. Corrections overlap if they'd replace the same line, and not if they
  only share a neighbor.
- A restart or a save of the chapter announces an offer again, without making it again.
- There's no offer if my braille or the offer's name is a link or a folder, if the offer can't be
  read, or if its name would be too long. I then hear how to get new braille. What has the offer's
  name is left there, and deleted braille is made plain.
- A file that has the offer's name, and that the program has no record of, counts as a changed offer
  that has gone stale, unless it's just what would be offered.
- Copying my braille over the offer changes the offer, and doesn't accept it.
- If earlier braille comes back while there's an offer, that offer stays, and can still be accepted.
- I also hear that my latest changes were not carried if I accept an offer that has no record and
  was seen beside my braille, or one that leaves corrections out before I was told which.
- An accepted offer that's stale and has no corrections is replaced like any plain braille.
- An accepted offer becomes earlier braille once the braille is from another conversion. One that I
  changed into the braille for other text is earlier braille at once.

### Permissions
- First braille, even as a draft, starts from the usual permissions for a new file. If its group
  isn't the chapter's, that group only gets any if everyone may read the chapter.
- A waiting offer loses even the permissions that I gave it. If it and my braille have different
  groups, its group and others only keep what my braille gives to both.
- An offer that can't be made private, as when it's another user's, waits as it is. Accepting it is
  then a file problem, and its chapter is out of date.

### Gone chapters
- A chapter is also gone if a folder has its name, but not if it's a link or is behind one.
- Earlier braille, a link or braille that can't be read doesn't count as a gone chapter's corrected
  braille, so an offer with corrections stays beside it.
- If I accept an offer as its chapter goes, I hear of changes that weren't carried after "is gone.",
  and that it's ready when the chapter is back.
- A file that `--type` now leaves out loses the braille that the program made for it when it goes.
  Braille of another `--braille-type` stays.
- Braille that turns up without a chapter is named once that has settled if the program has a record
  of the chapter, and otherwise at the next stop or start. A name counts as a chapter's if it has a
  chapter's type or a record.
