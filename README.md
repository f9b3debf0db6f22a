# Fresh Braille Folder

This program is for a braille transcriber who is correcting a book, and wants the file beside each
chapter to be ready for embossing. It watches a folder on Linux, and runs your own converter on each
chapter that you change. It keeps the braille that you correct by hand, and it reports in short
plain lines that suit a screen reader. Please read its [limits](#limits) before you emboss.

## Trying it

These commands build the program, make a book of one chapter, and watch it. The build takes some
minutes, since it runs the tests. `tr a-z A-Z` stands in for a converter, and only makes capitals.

    stet release -o out/fresh-braille
    mkdir book
    printf 'one\ntwo\nend\n' > book/a.txt
    out/fresh-braille book tr a-z A-Z

The braille is written to book/a.txt.brf, and you hear:

    fresh-braille is watching book.
    a.txt is ready.
    1 chapter, none out of date.

That last line is the *tally*. Leave the program running, and follow the next section in an editor.

## An ordinary day

**Edit a chapter.** Add a line to a.txt, and save it. Once the chapter has been left alone for a
second, which is the *settling time*, it's converted again. You hear:

    a.txt is ready.

If the converter fails or hangs, the old braille stays, and you hear that the chapter is out of
date, and why. Save the chapter to try again.

**Correct the braille.** Change ONE to fix in a.txt.brf. The chapter still counts as up to date.

    a.txt has braille that was corrected by hand. It is kept.

**Edit the chapter again.** Change end to fin in a.txt. Your braille stays as it is, so the chapter
is out of date. New braille, with your corrections carried into it, is written beside yours. That
file is called the *offer*.

    a.txt is out of date. Its braille may hold hand corrections.
    New braille is in a.txt.to-check.brf, with 1 of 1 correction.
    To accept it, rename or delete a.txt.brf.

If some corrections couldn't be carried, you also hear where they are in your braille, as in "Not
carried, by line of a.txt.brf: 4, 17." Check the offer, and make any changes that it needs.

**Accept the offer.** Rename or delete a.txt.brf, and the offer takes its name. Your corrections
will be carried next time too.

    a.txt is ready, with hand corrections.

**Delete or rename a chapter.** The braille under its old name is removed, so that it won't be
embossed, and you hear "a.txt is gone. Its braille was removed." But this chapter's braille has
your correction in it, so if you delete a.txt now, you hear:

    a.txt is gone.
    a.txt.brf has no chapter. It is kept, as it may hold hand corrections.

**Stop.** Press Ctrl-C. The program names whatever isn't fit to emboss, and ends with a tally, which
is now "Stopped. No chapters found." At the next start it catches up with your changes. It keeps a
*record* of each chapter's braille in the book's hidden folder .fresh-braille.

## Using your own converter

    out/fresh-braille [OPTIONS] FOLDER CONVERTER [ARGUMENT...]

In the converter's arguments, `{in}` stands for a private copy of the chapter, and `{out}` for the
file to write. Without `{in}` the chapter is its standard input, and without `{out}` its standard
output is the braille. This example uses both, and allows five minutes for each chapter:

    out/fresh-braille --timeout 5m book sh -c 'tr a-z A-Z < "{in}" > "{out}"'

| Option, before the folder | Meaning | Default |
|-|-|-|
| `--type EXTENSION` | Which files are chapters. Repeat it for several | txt, md, html, htm, xhtml, xml, tex, rtf, docx, odt, epub |
| `--braille-type EXTENSION` | What's added to a chapter's name for its braille | brf |
| `--settle DURATION` | How long a chapter has to be left alone first | 1s |
| `--timeout DURATION` | The converter's time limit for one chapter | 1m |

Chapters in subfolders are watched too, but names that begin with `.` or `~$` are ignored. If you
change the converter's command line, every chapter is out of date and is converted again. So is a
chapter whose braille you delete, unless it has an offer.

## In more detail

### Which corrections are carried

Your braille is compared with the conversion that you corrected, line by line and byte for byte.
Each run of changed, added or removed lines is one correction. It's numbered by its first line, and
a removal by the line after it.

A correction is carried if the lines that it replaced stand together exactly once in both
conversions, old and new. Failing that, or for added lines, the same is tried with one more line on
each side, where a file's start and end count as lines. Two that would overlap are both left out. If
the two conversions are equal, or the offer would equal your braille, there's no offer, and yours
counts as accepted.

### While an offer waits

If you haven't changed the offer, it's remade when the chapter, the command or your braille changes.
If you have, it's left, and you hear "a.txt.to-check.brf was changed by hand, and lacks later
changes." Delete it to get a new one. Once the chapter is up to date, an untouched offer is removed,
and a changed one is kept as a.txt.corrected-1.brf.

### Accepting an offer

You can also accept an offer by renaming or copying it over your braille. If it has no corrections,
you just hear "a.txt is ready." For plain braille, delete the accepted braille as well.

An offer that has gone stale can be accepted, but it's out of date and gets a new offer, unless you
changed it and accepted it by copying. If the offer wasn't made from your braille as the program
last saw it, you hear "Your latest changes to a.txt.brf were not carried." You hear that once, even
if you accepted while the program was stopped.

### When a chapter goes

A chapter is gone when it has been deleted, renamed or moved away for the settling time. Its braille
and its offer are then removed, and it isn't counted. One that went while the program was stopped
is cleared away before the first tally, and is only named if its braille is removed. A chapter that
comes back is converted again.

These files stay, and would still be embossed, so delete them yourself if you don't want them:
- Braille that you corrected stays, and so do an accepted offer with corrections and an offer that
  you changed. Earlier braille, and braille that the program has no record of, stay too.
- An offer that has corrections in it stays, unless your corrected braille does.
- Braille that's open for writing, or that a file problem holds up, stays for now. Its removal is
  tried again each minute.

Each of them gets the "has no chapter" line once when the chapter goes, and at each start and stop,
even if it has no corrections. The tallies leave it out. Folders aren't removed, nor is braille
under any other name, such as braille that moved with its folder. A file that's still there keeps
its braille, even if `--type` leaves it out or it can't be read.

### Earlier braille

If a chapter's earlier braille comes back, as from a backup, it's kept, but you hear that the
chapter is out of date. It gets no offer, so rename or delete it to get new braille. The same goes
for an offer that was superseded, and for corrected braille that an offer replaced.

### Permissions

A chapter's first braille gives nothing to the group, or to others, if they may not read the
chapter. Later braille keeps the permissions of the one before.

An offer gets your braille's permissions each time that it's written. A waiting offer, changed or
not, loses any permission for the group or others that your braille lacks, once your change has
settled or at the next start. So does one that you've just accepted.

To find your corrections, the program keeps a copy of each chapter's conversion in .fresh-braille.
Only you can read it, and it takes as much room as the braille.

### Links, logs and network disks

Links aren't followed. A chapter that's a link counts as out of date. The chapters behind a link to
a folder aren't converted or counted, and you hear the link's name.

This program's own report is skipped if you keep it in the book. So is any chapter that begins with
the greeting, or has one of its lines about that very file, such as "a.txt is ready." at the end of
a line in a.txt. A name isn't the file's own just after a letter, a digit, `/`, `.`, `-` or `_`,
unless the greeting comes just after one too.

Linux can't say whether a file is open on a network disk, or if it's another user's. There, braille
that's replaced is kept, hidden, for a day. If your editor still saves a correction into it, that
gets a name such as a.txt.corrected-1.brf. You're told within a minute, or when the conversion
that's then running ends.

## Limits

The most harmful come first.

### Wrong braille could be embossed

- The converter is trusted when it exits with 0 and writes something, even if that's only half of
  the chapter. It runs with your rights.
- A change inside the converter or its tables isn't noticed, nor is one to a file that a chapter
  includes. Delete the braille to have it made again.
- Any braille that the program doesn't recognize counts as your correction, and so as up to date
  until its chapter changes. That includes all of these:
  - Braille that you save from an editor that still shows it from before the chapter's last edit.
  - Braille that was cut to nothing, or another chapter's that was copied over it.
  - Out-of-date braille of yours that you put back, after you moved it away and deleted its offer.
  - Earlier braille with any change at all, or that you restore after renaming its folder.
  - Earlier braille that has been forgotten. For each chapter, the program remembers the last 100
    results, and the last 100 superseded offers and replaced corrections. It doesn't know those that
    an older version of this program replaced.
- A correction follows the text of its line, even to another place. If you correct TRUE under one
  question and then swap two answers, it's offered under the other question, and counts as carried.
- An offer's pages aren't laid out again, so check its page breaks and page numbers.
- If the book's path comes to lead to another folder, as when you replace its parent with a copy,
  the program takes up to a minute to notice, and then exits. A stop before then describes the old
  folder, so it may say that none is out of date when the new one's braille is stale.
- If you delete a chapter and stop within the settling time, its uncorrected braille stays until the
  next start, and the stop doesn't mention it.
- If you change an offer and accept it by copying, it's also kept as a.txt.corrected-1.brf, so the
  book has the chapter twice. You hear that name once, and not at a stop.
- Records don't follow a renamed folder. Corrected braille in it is then out of date, and its offer
  is "without your corrections". If you rename the folder back, that plain offer is announced as a
  hand correction, and is kept as a.txt.corrected-1.brf.
- If .fresh-braille is deleted while the program runs, good braille isn't recognized until its
  chapter is saved or the program restarts. Meanwhile a stop calls it out of date, and if its
  chapter goes, it stays and gets the "has no chapter" line.
- A real chapter is skipped if it looks like this program's report. You're told, but its old braille
  stays, and the tally leaves it out.

### Corrections could be lost

- The program can't carry or tell of a correction that it never saw. It looks once your save has
  settled and any conversion that's running has ended. So don't accept an offer before then, and
  don't correct your braille and accept while the program is stopped.
- Corrected braille that an offer replaced, or that equals a superseded offer, is "from an earlier
  version" even when it's right. It gets no offer, and deleting it, as you're advised, gives plain
  braille. So rename it, and keep it. That happens in these cases:
  - You accept an offer, and then restore both the chapter and its corrected braille, as `git
    checkout .` does.
  - You make a second correction while there's an offer, accept the remade one, and then undo that
    correction by hand.
  - You hear that your latest changes were not carried, and put your own braille back.
- If your editor saves an old offer, with changes, over one that was remade meanwhile, that counts
  as a change to the new one. So reopen the offer when you hear that it's been remade.
- Renaming or copying an offer only counts as accepting if it's just as the program last saw it.
  After changing it, wait a few seconds with the program running, or delete your braille instead.
- The offer is plain, "without your corrections", if you removed and added over 2,000 lines in all,
  where a changed line counts as two. So it is if the program has no copy of the conversion that you
  corrected. Braille that an older version placed is copied if it's found uncorrected.
- A correction isn't carried if its lines were rewrapped, or if its last line has no line feed and
  it isn't at the very end. You hear its number.
- Where Linux can't say whether a file is open, what an editor writes into braille that was replaced
  more than a day before is lost.
- A disk that has neither hard links nor a rename that refuses to replace can lose a correction
  that's saved in the instant when new braille takes a free name.

### Private text could be read

- If you make a chapter private, its braille stays as public as it was, even after you edit the
  chapter. So make the braille private too.
- If you make your braille private and accept an offer before the program has looked, the offer may
  be as public as your braille was before.
- Who may read a file is judged by its mode and group. If an access control list shuts a chapter's
  group out, that group may still read its first braille.

### Work could be held up

- A converter that prints without end is only stopped by the time limit, and can put gigabytes in
  the temporary folder within seconds.
- Keep your converter's log outside the book. If it has a chapter's type it counts as a chapter, so
  a converter that rewrites it is run again and again.
- A log of this program's report may be converted once before it's recognized. If it lacks the
  greeting, and its stamps run into its lines, as in "09:30-log.txt is ready.", it's converted
  without end. So put a space after any stamp.
- If Linux has no watch left for a new folder, the program exits with "Can't watch book: too many
  files are open." It doesn't name a chapter that you had just edited.
- After access was denied, as in a read-only folder, the chapter stays out of date even once you've
  mended that. Save it again, though nothing tells you to.
- If you suspend the program past the time limit, as with Ctrl-Z, you hear that the converter ran
  out of time, even if it had finished. Save the chapter again.
- Chapters are converted one at a time, so a converter that hangs delays the others until its time
  limit. If it fails or hangs just after a stale offer was moved in, it's run a second time in
  silence.
- Keep TMPDIR outside the book. Otherwise the copy of a chapter that a kill leaves there becomes a
  chapter itself, and gets braille, perhaps beside half of another.

### You could hear something odd

- After a crash or a disk fault, "Its braille was removed." or "were not carried." may be repeated.
  After a crash during a removal on a full disk, the line may be lost, or the braille may be kept
  and announced as recovered-1.brf.
- If the converter tries to read from the terminal, a line that begins "Exec:" comes before "The
  converter asked for the keyboard." It's meant for programmers, and you can ignore it.

## What is proved, and what is only tested

The program is written in Stet, whose compiler proves claims about the code for every input. A test
only tries some inputs. None of the promises below is proved in full, and the limits above are
their known exceptions. These gaps are shared by all of them:
- A proof is about what the program asks of Linux and what it's told. It takes equal SHA-256
  checksums for equal contents, and says nothing about a crash.
- The proofs mostly rule out a wrong step. That braille does get made, offered and cleared away is
  only tested. So is passing on your options and command as you typed them.
- The proofs trust a chapter's record. What's saved in it when an offer is accepted or taken away,
  when your braille needs no offer or changes its permissions, or when its chapter is gone, is only
  tested.

Below, a *turn* is one look at a chapter, with a conversion if it needs one. A *sweep* lists the
whole book, at the start and each minute.

**Your corrections are never overwritten.**
- It's proved that old braille or an offer that was moved aside is only removed after Linux said
  that it isn't open for writing, and it was then read and found to be the program's own. One that's
  kept for a day is only removed if it's found unchanged after that day. A file that can't be read
  never counts as missing. Placing new braille records nothing else as the program's own.
- It's only tested that no other step writes over your braille, that a correction is put back or
  given a visible name, and that the files that are kept for a day aren't lost track of.

**Your chapters are never changed.**
- It's proved that in your folder, the program never writes, moves or removes a name that counts as
  a chapter's. Its only other writes are the two files in a new temporary folder.
- Which names count as chapters is only tested. What the converter does isn't covered.

**Braille is always whole.**
- It's proved that new braille is read from the converter's output, after a run under your time
  limit that finished and exited with 0. It's written in full under a hidden name, synced and
  recorded before it's moved into place. An offer is written in the same way.
- Killing a converter that hangs, refusing blank braille and recovering from a crash are only
  tested.

**A result that went stale during its conversion is thrown away.**
- It's proved that the converter's input holds the chapter just as it was read, and that the record
  has the checksums of those contents and of your command. New braille or a new offer is only moved
  into place after the chapter was read again and matched. A turn that gives up because of a change
  is queued again, unless the program is stopping.
- It's only tested that `{in}` and `{out}` are filled in, that each word of the command changes its
  checksum, and that an edit in the instant after the last check is caught by the next turn.

**Every edit is converted.**
- It's proved that a change that Linux reports to a chapter starts its wait again, five times as
  long after a write as after a close. A sweep queues every chapter that it finds, and lost events
  cause a sweep. The queue gives no turn early, and forgets none. The turn after a save is never
  skipped, unless the program is stopping. Braille counts as the chapter's current conversion
  exactly when the record says that it's the latest, and came from this text and command.
- Listing the book, the loop that starts turns and sweeps, and skipping a turn when nothing changed
  are only tested.

**The program's own writes set off no conversion.**
- It's proved that a braille file's name never counts as a chapter's, and that no two chapters have
  the same one. A change to braille never counts as a save, and a chapter is only converted when
  it's judged out of date.
- It's only tested that the program falls quiet, even if a chapter stays out of date, and that it
  tells its own report from a chapter.

**You're told which chapter is out of date or left out.**
- It's proved that a turn that ends as out of date names the chapter, unless the program is
  stopping, or it was out of date already and there's been no save since. A turn only says "is
  ready." of braille that it found to be current, or had just placed. A chapter only counts as gone
  if it couldn't be found, and one that's skipped as a report is named. A sweep names each linked
  folder that it finds, unless that's noted as named already.
- The wording, the tallies and what's said at a stop are only tested. So are telling of a new reason
  or a remade offer when there was no save, telling which links lead to folders, and naming one as
  it arrives or before the first tally.

**Earlier braille and stale offers don't count as up to date.**
- It's proved that braille which the record lists as earlier is judged out of date, unless it's also
  the latest and was made from this chapter and command. An offer is recorded with the chapter and
  command that it came from, and once it's recorded as accepted it's out of date for any other.
  Braille that's renamed or copied in is only taken for an offer if it's byte for byte what the
  record has for that offer. An offer is only taken away after its chapter was found to be up to
  date, or gone.
- It's only tested that all replaced braille and offers get onto the list, that it keeps the last
  100 across restarts, and that the tallies count them. So are leaving the list, moving an offer in,
  and when an offer is remade.

**Each correction is carried, or you're told.**
- It's proved that when the search for a correction's lines finds a place, they stand there and
  nowhere else. The step that carries corrections is given the conversion that was just made, and
  its answer is what's offered and counted.
- The promise itself is only tested, and so is that nothing else in the conversion changes. Finding,
  choosing, applying and numbering the corrections are compared with slow, plain models on random
  files.

**You're told if an accepted offer lacks your latest changes.**
- It's proved that a turn which finds an offer accepted notes the loss, if the record has your
  braille as changed since the offer was made. That leaves out a loss that you've been told of, an
  offer that's being remade, and one that equals your braille or the program's own. No later look
  clears the note. The step that tells you says the line exactly when the record has the note, and
  saves nothing before that. It follows every turn, unless that's skipped or the chapter has only
  just gone.
- It's only tested that the note is saved and outlasts the rest of the turn, and that you hear it
  once and only when it's due. So are the cases that are left out, accepting during a conversion or
  when the chapter is gone, and offers that have no record or weren't announced.

**Only a gone chapter's braille is cleared away.**
- It's proved that a chapter's turn only clears it away if it was noted as missing for the whole
  settling time. Only that chapter's braille and offer are moved aside, and they're examined like
  any other before they're removed. The step that removes them first looks for the chapter, and only
  goes on if it isn't there. It only removes an offer that the record says has corrections after
  finding braille that's neither the program's own nor earlier braille.
- Putting them back if the chapter returns or a correction arrives is only tested. So are which
  events count as going missing, finding gone chapters at a start, and files that `--type` leaves
  out.

**You're told what becomes of a gone chapter's braille.**
- It's proved that when the step that removes the braille succeeds, that try names the chapter
  exactly once. A stop names each file that it finds to have no chapter.
- It's only tested that you hear of no removal that didn't happen, that later tries say nothing
  more, and that you're told after a crash or a disk fault. So are finding the files that stay, and
  naming them as the chapter goes and at a start.

**Private text stays private.**
- It's proved that the formula for first braille's permissions gives nothing to a group, or to
  others, who may not read the chapter. The formula for an offer's adds nothing, and leaves the
  group and others nothing that your braille lacks. If the two files have one group, it takes away
  nothing else. The program only moves an offer in after applying that, with the mode on record. It
  asks Linux to keep each copy of a conversion, and its folder, for you alone, and only uses a copy
  that has the right checksum.
- Reading the real permissions and groups, recording your braille's, and what the files then get are
  only tested. So are an offer that waits, that you renamed or that has another group, and making a
  missing copy from uncorrected braille.

### What the tests try

`stet prove --thorough` checks the proofs, and `stet test --thorough --scripts` runs the tests. They
use stand-ins for a converter, and no real braille translator.

Most run the whole program on a simulated machine. They put a hand correction, an edit, a renamed
folder, a stop or a kill before each file operation of a conversion. They do much the same as an
offer is remade, removed or moved in, and as a gone chapter is cleared away. They also have slow
saves, logs in the book, files that can't be read, power cuts, failing and full disks, disks like
NFS, and random sessions of edits, corrections and restarts.

The scripts in test/ use real files and processes. They try an edit that keeps its timestamp, saves
by renaming, lost events, converters that hang or are killed, signals, races with corrections, a
book of 500 chapters plus one of 50 MB, and 1,000 corrections in 50 MB. Two of them imitate a
network disk with strace, and are skipped without it.
