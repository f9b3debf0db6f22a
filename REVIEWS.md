# Reviews

## 2027-01-06, of commit 2decddc

I ran the built program on real files, with stand-ins for a converter. I tried:
- deleting, renaming and renumbering chapters and folders, while running, converting or stopped
- making, changing, accepting and restoring offers, and a record that was cut short
- long and non-UTF-8 names, links, pipes, open files, a log in the book, and one book inside another
- converters that fail, hang, flood their errors or leave helpers, and a kill during a conversion
- 1,500 small random sets of corrections, and 1,000 corrections in 44 MB (4 s, 423 MB of memory)
- 10,000 chapters (87 s to convert, 17 s to restart, 100 s to clear away)

I didn't try denied access, a full disk or a network disk.

### Bugs, worst first

The converter does `tr a-z A-Z`. Bugs 1 and 3 begin with an offer: a.txt has the lines one, two,
six, ten and end. Change ONE to fix in a.txt.brf, then end to fin in a.txt, and wait for "New
braille is in a.txt.to-check.brf, with 1 of 1 correction."

1. **A correction that the program saw is lost without a word when an offer is accepted.**
   - *Input:* with `sh -c 'sleep 5; tr a-z A-Z'` and the usual settling time, get the offer. Change
     SIX to fix2 in a.txt.brf. Three seconds later, delete a.txt.brf to accept.
   - *Right:* fix2 is carried, or I'm told that it isn't (rule 10). README.md only excuses a
     correction that the program never saw. This one had settled, and its checksum was on record.
   - *Did:* "a.txt changed during conversion. Trying again." and "a.txt is ready, with hand
     corrections." The braille has SIX, no file holds fix2, and the tally has none out of date.
   - It also happens with no race, if the converter fails after the second correction, or if the
     offer is open for writing. That trouble is told, but the missing correction isn't. If I rename
     my braille to accept, and then put it back, it's "from an earlier version" and gets no offer.
2. **A chapter that mentions another file is skipped as the program's report.**
   - *Input:* once notes.txt is ready, add the line "Tell Ann that footnotes.txt is ready." Or add
     "The file 11.txt is ready." to 1.txt.
   - *Right:* it's converted (rule 4). NOTES.md only skips a file for a line that the program says
     "about that very file".
   - *Did:* "notes.txt is skipped. It seems to hold this program's report." The old braille stays to
     be embossed, and the chapter is left out of the tally, even after a restart.
3. **Moving an offer in sets off a second run of a converter that failed.**
   - *Input:* get the offer. Make the converter fail or hang, with the same command line. Add a line
     to a.txt, delete a.txt.brf at once, and touch nothing more.
   - *Right:* one run, since the program's own writes never set off a conversion (SPEC.md, rule 5).
   - *Did:* two runs, the second unannounced. A converter that hangs takes two time limits.
4. **A conversion that finished in time is thrown away if the program was suspended.**
   - *Input:* use `--timeout 3s` and `sh -c 'sleep 1; tr a-z A-Z'`. Send the program SIGTSTP, as
     Ctrl-Z does, during the conversion, and SIGCONT five seconds later.
   - *Right:* "a.txt is ready.", since the converter finished after one second.
   - *Did:* "a.txt is out of date. The converter ran out of time.", and no braille was made.

### Known gaps, for the owner to decide

README.md or NOTES.md allows each of these. I saw each happen, and each could hurt.

**Wrong braille could be embossed, while no chapter is called out of date:**
- Rename a chapter whose braille you corrected, and the book has it twice: corrected under the old
  name, and plain under the new. You hear only "a.txt is gone." and "c.txt is ready." A gone
  chapter's restored earlier braille stays too. No start or stop names what's left.
- Delete a chapter and stop within the settling time. Its braille stays until the next start, and
  the stop doesn't mention it.
- Save a correction from an editor that still shows the braille from before the chapter's last edit.
  That edit is missing from the braille, which counts as corrected. So does braille that was cut to
  nothing, or another chapter's that was copied over it.
- Rename a folder, and then restore a chapter's earlier braille in it. That counts as corrected too.
- A change inside the converter isn't noticed. One that writes half and exits with 0 is trusted.

**Corrections could be lost:**
- Delete your braille to accept an offer, and rename the chapter within the settling time. The offer
  is removed with the only copy of your corrections, and no line says so.
- While there's an offer, make a second correction, accept the remade offer, and then undo that
  correction by hand. The braille is right, but equals the first offer, so it's "from an earlier
  version". It gets no more offers, and deleting it, as you're advised, loses the first correction.
- Rename a folder that has corrected braille, and the chapter is out of date, with an offer "without
  your corrections". Rename it back, and that plain offer is announced as a hand correction and kept
  as a.txt.corrected-1.brf, which would be embossed too.

**Private text could be read:** make a chapter private and edit it. Its new braille is still public.
