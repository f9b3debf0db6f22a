# Reviews

## 2027-01-06, of commit 2decddc

I ran the built program on real files, with stand-ins for a converter. I tried:
- deleting, renaming and renumbering chapters and folders, while running, converting or stopped
- making, changing, accepting and restoring offers, and a record that was cut short
- long and non-UTF-8 names, links, pipes, open files, a log in the book, and one book inside another
- converters that fail, hang, flood their errors or leave helpers, and a kill during a conversion
- 1,500 small random sets of corrections, and 1,000 corrections in 44 MB (4 s, 423 MB of memory)
- 10,000 chapters (87 s to convert, 17 s to restart, 100 s to clear away)

I didn't try denied access, a full disk or a network disk.

### Bugs, worst first

The converter does `tr a-z A-Z`. Bugs 1 and 3 begin with an offer: a.txt has the lines one, two,
six, ten and end. Change ONE to fix in a.txt.brf, then end to fin in a.txt, and wait for "New
braille is in a.txt.to-check.brf, with 1 of 1 correction."

1. **A correction that the program saw is lost without a word when an offer is accepted.**
   - *Fixed:* you now hear "Your latest changes to a.txt.brf were not carried." Braille that you put
     back afterward is still earlier braille.
   - *Input:* with `sh -c 'sleep 5; tr a-z A-Z'` and the usual settling time, get the offer. Change
     SIX to fix2 in a.txt.brf. Three seconds later, delete a.txt.brf to accept.
   - *Right:* fix2 is carried, or I'm told that it isn't (rule 10). README.md only excuses a
     correction that the program never saw. This one had settled, and its checksum was on record.
   - *Did:* "a.txt changed during conversion. Trying again." and "a.txt is ready, with hand
     corrections." The braille has SIX, no file holds fix2, and the tally has none out of date.
   - It also happens with no race, if the converter fails after the second correction, or if the
     offer is open for writing. That trouble is told, but the missing correction isn't. If I rename
     my braille to accept, and then put it back, it's "from an earlier version" and gets no offer.
2. **A chapter that mentions another file is skipped as the program's report.**
   - *Fixed:* the end of a longer name no longer counts as the file's own.
   - *Input:* once notes.txt is ready, add the line "Tell Ann that footnotes.txt is ready." Or add
     "The file 11.txt is ready." to 1.txt.
   - *Right:* it's converted (rule 4). NOTES.md only skips a file for a line that the program says
     "about that very file".
   - *Did:* "notes.txt is skipped. It seems to hold this program's report." The old braille stays to
     be embossed, and the chapter is left out of the tally, even after a restart.
3. **Moving an offer in sets off a second run of a converter that failed.**
   - *Input:* get the offer. Make the converter fail or hang, with the same command line. Add a line
     to a.txt, delete a.txt.brf at once, and touch nothing more.
   - *Right:* one run, since the program's own writes never set off a conversion (SPEC.md, rule 5).
   - *Did:* two runs, the second unannounced. A converter that hangs takes two time limits.
4. **A conversion that finished in time is thrown away if the program was suspended.**
   - *Input:* use `--timeout 3s` and `sh -c 'sleep 1; tr a-z A-Z'`. Send the program SIGTSTP, as
     Ctrl-Z does, during the conversion, and SIGCONT five seconds later.
   - *Right:* "a.txt is ready.", since the converter finished after one second.
   - *Did:* "a.txt is out of date. The converter ran out of time.", and no braille was made.

### Known gaps, for the owner to decide

README.md or NOTES.md allows each of these. I saw each happen, and each could hurt.

**Wrong braille could be embossed, while no chapter is called out of date:**
- Rename a chapter whose braille you corrected, and the book has it twice: corrected under the old
  name, and plain under the new. You hear only "a.txt is gone." and "c.txt is ready." A gone
  chapter's restored earlier braille stays too. No start or stop names what's left.
  **Fixed:** what's left is named as the chapter goes, and at each start and stop.
- Delete a chapter and stop within the settling time. Its braille stays until the next start, and
  the stop doesn't mention it.
- Save a correction from an editor that still shows the braille from before the chapter's last edit.
  That edit is missing from the braille, which counts as corrected. So does braille that was cut to
  nothing, or another chapter's that was copied over it.
- Rename a folder, and then restore a chapter's earlier braille in it. That counts as corrected too.
- A change inside the converter isn't noticed. One that writes half and exits with 0 is trusted.

**Corrections could be lost:**
- Delete your braille to accept an offer, and rename the chapter within the settling time. The offer
  is removed with the only copy of your corrections, and no line says so.
  **Fixed:** the offer stays, and is named.
- While there's an offer, make a second correction, accept the remade offer, and then undo that
  correction by hand. The braille is right, but equals the first offer, so it's "from an earlier
  version". It gets no more offers, and deleting it, as you're advised, loses the first correction.
- Rename a folder that has corrected braille, and the chapter is out of date, with an offer "without
  your corrections". Rename it back, and that plain offer is announced as a hand correction and kept
  as a.txt.corrected-1.brf, which would be embossed too.

**Private text could be read:** make a chapter private and edit it. Its new braille is still public.

## 2027-01-06, second review, of commit 83e0a37

The code is the same, so I looked where the first review didn't. With the built program I tried:
- denied access to chapters, braille, offers, records and folders (as root without its right to
  ignore permissions), other groups, and access control lists
- 282 runs with a full disk, a disk error or a kill injected by strace, as braille was replaced or
  cleared away, or an offer was remade, accepted or removed. After a restart, the files were right
  every time
- 300 random sessions of edits, corrections, restarts and the three ways to accept. None lost a
  correction or misjudged the chapter
- odd paths to the book, replacing it while it's watched, hidden and very deep folders, and 1,500
  folders that came and went
- the converter's environment, arguments and odd output files, TMPDIR, extreme options, a terminal,
  vim, git, and a chapter of 1.2 GB

I didn't try a real full disk, network disk or braille translator.

### Bugs, worst first

None of these loses data. The converter and "the offer" are as in the first review.

1. **A stop says that nothing is out of date, when the book was replaced and its braille is stale.**
   - *Input:* watch p/book, where a.txt holds one. Run `mv p q; cp -a q p`, save two in
     p/book/a.txt, and stop 40 seconds later, before the next sweep. Or watch a link to the book,
     and point the link at a copy.
   - *Right:* "a.txt is out of date." (rule 6), or "Can't watch p/book", which is what it says if
     it's left running until the sweep.
   - *Did:* only "Stopped. 1 chapter, none out of date." p/book/a.txt.brf still holds ONE.
2. **If the records are lost while it's running, good braille isn't recognized, even by a sweep.**
   - *Input:* once a.txt and b.txt are ready, delete .fresh-braille. Wait 62 seconds, rename b.txt
     to c.txt, and stop when that's ready.
   - *Right:* b.txt.brf is removed, and none is out of date. By NOTES.md, braille with no record
     isn't protected if it's byte for byte what the converter makes, and every chapter is compared
     once a minute.
   - *Did:* "b.txt is gone.", and its braille stays, so the book has that chapter twice. The stop
     says "a.txt is out of date.", though neither it nor its braille has changed.
3. **A changed, stale offer that's accepted by copying gets no new offer.**
   - *Input:* get the offer, and change SIX to fix2 in it. Add a line to a.txt, and wait for "lacks
     later changes". Then run `cp a.txt.to-check.brf a.txt.brf`.
   - *Right:* a new offer "with 2 of 2 corrections", as after `mv`. README.md says that copying
     accepts, and that a stale offer then gets a new one.
   - *Did:* the same three lines again, ending "To accept it, rename or delete a.txt.brf." No
     braille has the new line, even after a save and a restart. Deleting either file gets one.
4. **The program's own snapshot becomes a chapter, if TMPDIR is in the book.**
   - *Input:* set TMPDIR to book/tmp, and use `sh -c 'echo HALF; sleep 2; tr a-z A-Z'`. Kill the
     program during the conversion of a.txt, and start it again.
   - *Right:* one chapter, since its own writes never set off a conversion (rule 5). NOTES.md allows
     a kill to leave the folder behind, but not this.
   - *Did:* "tmp/tmp-…~/chapter.txt is ready." and "2 chapters, none out of date." That folder has a
     second copy of the braille, and half of one as chapter.brf.
5. **The transcriber hears advice that's meant for a programmer.**
   - *Input:* in a terminal, use `sh -c 'read x < /dev/tty; cat'`.
   - *Right:* just "a.txt is out of date. The converter asked for the keyboard." SPEC.md asks for
     short plain lines.
   - *Did:* first, "Exec: the terminal stopped a child that used it from the background, in its own
     process group. To keep the child in the foreground, use group: :inherit. (said once an hour)"

### More known gaps, for the owner to decide

README.md or NOTES.md allows each of these. I saw each happen, and each could hurt.

**Wrong braille could be embossed:**
- Change an offer, and accept it by copying. The same braille is also kept as a.txt.corrected-1.brf,
  so the book has the chapter twice. You're told its name once, and not at a stop.
- Move your braille away and delete the offer, to get plain braille. Then put yours back. It lacks
  the chapter's last edit, and had been called out of date, but now counts as up to date.
- A correction follows its line's text, even to another question. With the lines q1, true, q2 and
  false, correct TRUE, and then swap the answers. It's offered under Q2, "with 1 of 1 correction".

**Corrections could be lost:** accept an offer, and then restore both the chapter and its corrected
braille, as `git checkout .` does. They belong together, but the braille is "from an earlier
version". Deleting it, as you're advised, gives plain braille.

**Private text could be read:**
- While there's an offer, make the chapter and its braille private (600), and accept. The braille is
  public again (644).
  **Fixed:** the offer loses the permissions that your braille lacks.
- If an access control list shuts a chapter's group out, that group may still read its first braille.

**Work could be held up:**
- Edit a chapter in a read-only folder, and then make the folder writable. The chapter stays out of
  date, even after a sweep, and nothing says to save it again.
- A converter that prints without end is only stopped by the time limit. `yes` put 3 GB in the
  temporary folder in three seconds, and the usual limit is a minute.
- If Linux has no watch left for a new folder (injected), the program exits with "Can't watch book:
  too many files are open." It doesn't name a chapter that was just edited.
