# Notes

## Rules that must always hold
1. Braille that I corrected by hand, or an offer that I changed, is never overwritten or removed,
   even if I save it at the last instant, and doesn't stay hidden, within README.md's limits.
2. My braille file is always whole, and so is an offer. A converter that fails or hangs leaves the
   last good one, and so does a crash.
3. Braille or an offer made from a chapter that I've changed since is thrown away, and made again.
4. Every edit is converted once it has settled, whatever its timestamp and however it was saved.
5. The program's own writes never set off another conversion.
6. When a chapter's braille can't be brought up to date, I'm told which chapter, in a plain line.
7. My chapters are never changed.
8. Braille that the program remembers making from an earlier version is never counted as up to date,
   unless the converter would make just that now, or I've accepted it as this version's offer.
9. No chapter is left out of the tally in silence because its folder is a link.
10. Each correction is either in the offer, byte for byte, or I'm told that it isn't. The program
    makes no other change to the conversion.
11. An accepted offer is only up to date if it came from the chapter and command as they are now.
12. The copies that the program keeps are for me alone to read.
13. A chapter that's still there isn't left without its braille by the clearing away of gone ones.
14. When a gone chapter's braille is removed, I'm told which chapter, once.
15. A correction that the program has seen is never lost without my being told.
16. Braille that's kept for a gone chapter is never left to be embossed in silence.
17. Accepting an offer never gives the group or others more than my braille did, as the program last
    saw it.

## Other rules
- Documents are chosen by extension, and `--type` changes the list.
- Braille that was there before the program counts as corrected by hand, unless it's byte for byte
  what the converter makes from the chapter.
- Where a disk can't exchange two files in one step, as NFS can't, the old braille or offer is moved
  aside and checked before the new is moved in. For that instant there's none, or after a crash
  until the restart, but never half of one.
- Subfolders are watched too. Names that begin with `.` or `~$` are ignored. A chapter that's a link
  is reported, and not followed.
- A link is named as a folder if it leads to one, or if Linux won't say what it leads to. If it has
  a chapter's name, it also counts as a chapter that's out of date. Other links are ignored.
- A file is taken for the program's report if it begins with the greeting, or holds a line that the
  program says about that very file, such as "log.txt is ready." It's skipped and isn't counted, and
  the program says so once, and again at a stop. So a log that begins otherwise is converted once.
- The letters and digits that make a name part of a longer one are those of any script, in UTF-8,
  with their accents.
- Such a name still counts as the file's own if a stamp runs into the greeting too, as in
  "09:30-log.txt is ready." A log with such stamps and no greeting is converted without end.
- A converter's own log is a chapter if it's in the book and has a chapter's type.
- A chapter that was written to but is still open settles five times as long.
- Chapters are converted one at a time, in the order they settle, so a converter that hangs delays
  the others until its time limit.
- Every chapter is also compared once a minute, for edits that Linux doesn't report.
- A converter that failed is run again when the chapter or its braille changes, at a save, or at a
  restart. A file problem other than denied access is also tried again each minute. If it's in the
  temporary folder, a second line says so.
- Another command line makes every chapter out of date. A change inside the converter or its tables
  isn't noticed, nor is one to a file that a chapter includes. Delete the braille to have it made
  again.
- The converter starts in the program's working folder. Its snapshot is called `chapter`, with the
  real extension, and is in a private folder under TMPDIR, which only a kill leaves behind.
- Blank braille from a chapter that isn't blank is a failure. So is a converter whose helpers are
  still running two seconds after it exits.
- Braille that was corrected by hand counts as up to date until its chapter or the command changes.
- A chapter's record has the 100 different results before its latest, and as many more that a
  crash or a failure left in doubt. If one comes back, the chapter is converted for comparison, and
  is ready if that makes just the same. Braille counts as the latest until its successor has been
  seen in place, so if it comes back after a crash in that instant, it's replaced again.
- Braille that has none to replace gets the usual permissions for a new file, even as a draft, but
  none for the group or for others if they may not read the chapter. If its group isn't the
  chapter's, that group only gets any if everyone may read the chapter. Later braille keeps the
  permissions of the one before.
- Braille or an offer that another program has open for writing isn't replaced until it's closed.
  An offer that's open when its chapter becomes up to date is kept and announced, as if changed.
- A line includes its line feed. Where lines can be matched in several ways, two runs that could be
  one count as one correction. Corrections overlap if they'd replace the same line, and not if they
  only share a neighbor.
- An offer takes your braille's permissions each time that it's written. In between it only loses
  them, even ones that you gave it. If the two have different groups, its group and others only keep
  what your braille gives to both.
- An offer that can't be made private, as when it's another user's, waits as it is. Accepting it is
  then a file problem, and its chapter is out of date.
- A restart or a save of the chapter announces an offer again, without making it again.
- A file that has the offer's name, and that the program has no record of, counts as a changed offer
  that has gone stale, unless it's just what would be offered.
- There's no offer if your braille or the offer's name is a link or a folder, if the offer can't be
  read, or if its name would be too long. You then hear how to get new braille. What has the offer's
  name is left there, and deleted braille is made plain.
- A correction whose last line has no line feed is only carried at the very end.
- An accepted offer that's byte for byte some earlier braille is up to date if the program wrote it
  from the chapter as it is now, or if it's your braille that counts as accepted. One that you
  changed into braille for other text isn't.
- If earlier braille comes back while there's an offer, that offer stays, and can still be accepted.
  It wasn't made from that braille, so you then hear that your latest changes were not carried.
- You also hear that if you accept an offer that the program has no record of, and it had seen your
  braille beside it. So you do if an offer leaves corrections out, and is accepted before you were
  told which.
- Copying your braille over the offer changes the offer, and doesn't accept it.
- A stale offer with no corrections in it is moved in, and then replaced like any plain braille.
- The last 100 superseded offers and corrections that an offer replaced are remembered, apart from
  the results. An accepted offer joins them once the braille is from another conversion.
- A conversion is only placed or offered once its copy is kept. A copy that's lost or damaged makes
  it unknown. A deleted chapter's copies stay, like its record.
- A correction that was displaced at the last instant is put back. If that can't be done, as when
  another has its name by then, it's kept as `CHAPTER.corrected-1.brf`, and the program says so.
- Where Linux can't say whether displaced braille is open, it's retained, hidden beside its chapter,
  for 24 hours by the machine's clock. It's compared each minute between conversions, at a start and
  at a stop. If it has changed or access to it is denied, it's a correction that can't be put back.
  If it's unchanged after its day, it's removed in silence.
- Displaced braille whose chapter is no longer there, as after a crash and a rename, is kept in its
  folder as `recovered-1.brf` within a minute or at the next start, and the program says so. If
  it can't be moved, its hidden name is given once.
- A chapter that can't be read counts as out of date, and so does one whose braille can't be. That
  braille is kept. A folder that can't be read or is a link is named once, within a minute and
  before the first tally.
- A chapter is gone once its name has been missing, or a folder's, for the settling time. One that
  can't be read, is a link or is behind a link isn't gone.
- Earlier braille, a link or braille that can't be read doesn't count as a gone chapter's corrected
  braille, so an offer with corrections stays beside it.
- If you accept an offer as its chapter goes, you hear of changes that weren't carried after "is
  gone.", and that it's ready when the chapter is back.
- A file that `--type` now leaves out loses the braille that the program made for it when it goes.
  Braille of another `--braille-type` stays.
- A gone chapter's braille or offer that's open for writing is removed once it's closed unchanged.
  After a file problem, removal is tried again each minute. Until then it gets the "has no chapter"
  line, though it may have no corrections.
- Braille that turns up without a chapter is named once that has settled if the program has a record
  of the chapter, and otherwise at the next stop or start. A name counts as a chapter's if it has a
  chapter's type or a record.
- A stop doesn't name the program's own braille if its chapter's going hasn't settled. The next
  start removes it.
- Deleted braille is made again. If it's deleted in the instant after it was placed, the one before
  it is put back first, and passes on its permissions.
- A lost or damaged record makes its braille count as having been there before the program.
- Records don't follow a renamed chapter or folder, so the same goes for braille that moved with it.
- A copy may watch a folder inside or around another copy's. Each has its own records, so if their
  braille differs, one takes the other's for a hand correction.
- Once every chapter has had its first turn, a tally says how the book stands at that moment.
- One copy watches a folder at a time. It exits with 2 for a wrong command line or a missing
  converter, and with 1 if it can't watch the folder or the folder goes. At Ctrl-C, SIGTERM or
  SIGHUP it names the folders that are links or can't be read and the chapters that are out of date,
  and ends by that signal.
