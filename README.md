# Fresh Braille Folder

Keeps the braille beside each chapter of a book ready for embossing. It watches a folder on Linux,
runs your own converter on each chapter that changes, and reports in short plain lines.

## Running it

Build it with `stet release -o out/fresh-braille`. Then name a folder and a converter:

    out/fresh-braille [OPTIONS] FOLDER CONVERTER [ARGUMENT...]

In the converter's arguments, `{in}` stands for a private copy of the chapter, and `{out}` for the
file to write. Without `{in}` the chapter is its standard input, and without `{out}` its standard
output is the braille. To try it with a stand-in for a converter:

    mkdir book
    echo cells > book/one.txt
    out/fresh-braille book tr a-z A-Z

That writes book/one.txt.brf, and again after each edit, until you press Ctrl-C. You hear:

    fresh-braille is watching book.
    one.txt is ready.
    1 chapter, none out of date.
    Stopped. 1 chapter, none out of date.

With files in place of streams:

    out/fresh-braille --timeout 5m book sh -c 'tr a-z A-Z < "{in}" > "{out}"'

| Option, before the folder | Meaning | Default |
|-|-|-|
| `--type EXTENSION` | Which files are chapters. Repeat it for several | txt, md, html, htm, xhtml, xml, tex, rtf, docx, odt, epub |
| `--braille-type EXTENSION` | What's added to a chapter's name for its braille | brf |
| `--settle DURATION` | How long a chapter has to be left alone first | 1s |
| `--timeout DURATION` | The converter's time limit for one chapter | 1m |

If the converter fails or hangs, the old braille stays, and you hear which chapter is out of date.
Save the chapter to try again. Braille that you corrected by hand is kept, and new braille is
offered beside it. The program remembers its work in the folder's .fresh-braille.

Keep your converter's log outside the book. If it has a chapter's type it counts as a chapter, so a
converter that rewrites it would be run again and again.

This program's own report is skipped if you keep it in the book. So is any chapter that begins with
the greeting, or has one of its lines about that very file, such as "one.txt is ready." at the end
of a line. A name isn't the file's own just after a letter, a digit, `/`, `.`, `-` or `_`, unless
the greeting comes just after one too. So put a space after any stamp on a log's lines, or the log
may be converted again and again.

If a chapter's earlier braille comes back, as from a backup, it's kept too, but you hear that the
chapter is out of date. At least the last 100 results are remembered for each chapter.

A chapter's first braille gives nothing to the group, or to others, if they may not read the
chapter. Later braille keeps the permissions of the one before, even if you make the chapter
private.

A link to a folder isn't followed, so its chapters aren't converted or counted. You hear its name.

Linux can't say whether a file is open on a network disk, or if it's another user's. There, braille
that's replaced is kept, hidden, for a day. If your editor still saves a correction into it, that
gets a name such as one.txt.corrected-1.brf, and you're told.

## When braille is removed

When a chapter is deleted, renamed or moved away, and that has settled, the braille under its old
name is removed, and so is any offer. You hear:

    one.txt is gone. Its braille was removed.

If no braille was removed, you hear just "one.txt is gone." A chapter that went while the program
was stopped is cleared away at the next start, before the first tally, and is only named if its
braille is removed. A gone chapter isn't counted, and is converted again if it comes back.

**What stays,** and would still be embossed:
- Braille that you corrected, an accepted offer with corrections, and an offer that you changed.
  Earlier braille that came back, and braille that the program has no record of, are protected in
  the same way. Delete these yourself if you don't want them.
- An offer that has corrections in it, unless your corrected braille stays too.
- Folders, and braille under any other name, such as braille that moved with its folder.
- The braille of a file that's still there, even if `--type` leaves it out or it can't be read.
- Braille that's open for writing, or that a file problem holds up. It's tried again each minute.

Each braille file or offer that stays under a gone chapter's name is named once when the chapter
goes, and at each start and stop, even if the program has no record of it. The tallies leave it out.

    one.txt.brf has no chapter. It is kept, as it may hold hand corrections.

## Carrying your corrections

Correct one.txt.brf by hand, and later change one.txt. Your braille stays as it is, and the chapter
is out of date. New braille, with your corrections and your braille's permissions, is *offered*:

    one.txt is out of date. Its braille may hold hand corrections.
    New braille is in one.txt.to-check.brf, with 1 of 3 corrections.
    Not carried, by line of one.txt.brf: 4, 17.
    To accept it, rename or delete one.txt.brf.

A correction is numbered by its first line, and a removal by the line after it.

**What's carried.** Your braille is compared with the conversion that you corrected, line by line
and byte for byte. Each run of changed, added or removed lines is one correction. It's carried if
the lines that it replaced stand together exactly once in both conversions, old and new. Failing
that, or for added lines, the same is tried with one more line on each side, where a file's start
and end count as lines. Two that would overlap are both left out. If the two conversions are equal,
or the offer would equal your braille, there's no offer, and yours counts as accepted.

**Until you accept,** you may change the offer. If you haven't, it's remade when the chapter, the
command or your braille changes. If you have, it's left, and you hear "one.txt.to-check.brf was
changed by hand, and lacks later changes." Delete it to get a new one. Once the chapter is up to
date, an untouched offer is removed, and a changed one is kept as one.txt.corrected-1.brf.

A waiting offer, changed or not, loses any permission for the group or others that your braille
lacks, once your change has settled or at the next start. So does one that you've just accepted.

**To accept,** rename or delete your braille, and the offer takes its name. Or rename or copy the
offer over it. You hear "one.txt is ready, with hand corrections.", or "one.txt is ready." if it has
none, and its corrections are carried next time too. An offer that has gone stale is moved in, but
is out of date and gets a new offer. For plain braille, delete the accepted braille as well. If a
superseded offer or the braille that an offer replaced comes back, it's earlier braille, which gets
no offer.

If the offer wasn't made from your braille as the program last saw it, you then hear one more line,
once, even if you accepted while it was stopped:

    Your latest changes to one.txt.brf were not carried.

**Limits:**
- Pages aren't laid out again, so check page breaks and page numbers. A correction isn't carried if
  its lines were rewrapped, or if its last line has no line feed and would run into the next.
- The offer is plain, "without your corrections", if you removed and added over 2,000 lines in all,
  or if the old conversion isn't known. A changed line counts as two. A conversion is known from a
  copy in .fresh-braille that only you can read, which takes as much room as the braille. Braille
  that an older version placed becomes known if it's found uncorrected.
- Renaming or copying an offer only counts if it's just as the program last saw it. After changing
  it, wait a few seconds with the program running, or accept it by deleting your braille.
- The program can't carry or tell of a correction that it never saw. It looks once your save has
  settled and any conversion that's running has ended, so don't accept before then, or correct your
  braille and accept while it's stopped.
- The same goes for a change of permissions. If you make your braille private and accept before the
  program has looked, the offer may be as public as your braille was before.
- If your editor saves an old offer, with changes, over one that was remade meanwhile, that counts
  as a change to the new one. So reopen the offer when you hear that it's been remade.
- The last 100 superseded offers and replaced corrections are remembered for each chapter.

## How sure it is

The numbers are those of the rules in NOTES.md. No rule is proved in full, and REVIEWS.md has cases
that break rules 5 and 6. Three words are used below:
- A *turn* is one look at a chapter, with a conversion if it needs one.
- A *sweep* lists the whole folder, at the start and each minute.
- A chapter's *record* holds checksums of the braille that was made for it, and of its sources.

These gaps are shared by all the rules:
- A proof is about what the program asks of Linux and what it's told. It takes equal SHA-256
  checksums for equal contents, and says nothing about a crash.
- The proofs mostly rule out a wrong step. That braille does get made, offered and cleared away is
  only tested. So is passing on your options and command as you typed them.
- The proofs trust the record. What's saved in it when an offer is accepted or taken away, when your
  braille needs no offer or changes its permissions, or when its chapter is gone, is only tested.

1. **Hand corrections.**
   - *Proved:* old braille or an offer that was moved aside is only removed after Linux said that it
     isn't open for writing, and it was then read and found to be the program's own, by its record.
     One that's kept for a day is only removed if it's found unchanged after that day. A file that
     can't be read never counts as missing. Placing new braille records nothing else as the
     program's own.
   - *Only tested:* that no other step writes over your braille, putting a correction back or giving
     it a visible name, and keeping track of the files that are kept for a day.
2. **Whole braille.**
   - *Proved:* new braille is read from the converter's output file, after a run under your time
     limit that finished and exited with 0. It's written in full under a hidden name, synced and
     recorded before it's moved into place. An offer is written in the same way.
   - *Only tested:* killing a converter that hangs, refusing blank braille, and recovering from a
     crash.
3. **Stale results.**
   - *Proved:* the converter's input file holds the chapter just as it was read, and the record
     has the checksums of those same contents and of your command. New braille or a new offer is
     only moved into place after the chapter was read again and matched. A turn that gives up
     because of a change is queued again, unless the program is stopping.
   - *Only tested:* filling in `{in}` and `{out}`, that each word of the command changes its
     checksum, and that an edit in the instant after the last check is caught by the next turn.
4. **Every edit.**
   - *Proved:* a change that Linux reports to a chapter starts its wait again, five times as long
     after a write as after a close. A sweep queues every chapter that it finds, and lost events
     cause a sweep. The queue gives no turn early, and forgets none. The turn after a save is never
     skipped, unless the program is stopping. Braille counts as the chapter's current conversion
     exactly when the record says that it's the latest, and came from this text and command.
   - *Only tested:* listing the folder, the loop that reads events and starts turns and sweeps, and
     skipping a turn when there was no save and nothing changed.
5. **No conversions of its own making.**
   - *Proved:* a braille file's name never counts as a chapter's, and no two chapters have the same
     one. A change to braille never counts as a save, and a chapter is only converted when it's
     judged out of date.
   - *Only tested:* that the program falls quiet, even if a chapter stays out of date, and telling
     its own report from a chapter. A log in the folder may be converted once before it's
     recognized, and a real chapter may be skipped as a report.
6. **Being told.**
   - *Proved:* a turn that ends as out of date names the chapter, unless the program is stopping, or
     it was out of date already and there's been no save since. A turn only says "is ready." of
     braille that it found to be current, or had just placed. A chapter only counts as gone if it
     couldn't be found, and one that's skipped as the program's report is named.
   - *Only tested:* telling of a new reason or a remade offer when there was no save, the wording,
     the tallies, and what's said at a stop.
7. **Chapters are never changed.**
   - *Proved:* in your folder, the program never writes, moves or removes a name that counts as a
     chapter's. Its only other writes are the two files in a new temporary folder.
   - *Only tested:* which names count as chapters. The converter itself isn't covered.
8. **Earlier braille.**
   - *Proved:* braille that a record lists as earlier is judged out of date, unless it's also the
     latest and was made from this chapter and command.
   - *Only tested:* that all replaced braille and offers get onto the saved list, when they leave
     it, that it keeps the last 100 across restarts, and that the tallies count them.
9. **Linked folders.**
   - *Proved:* a sweep names each linked folder that it finds, unless it's noted as named already.
   - *Only tested:* telling which links lead to folders, and naming one as it arrives, before the
     first tally and at a stop.
10. **Carried corrections.**
    - *Proved:* when the search for a correction's lines finds a place, they stand there and nowhere
      else. The step that carries corrections is given the conversion that was just made, and its
      answer is what's offered and counted.
    - *Only tested:* the rule itself, that each correction is carried or you're told, and that
      nothing else changes. Finding, choosing, applying and numbering the corrections are compared
      with slow, plain models on random files.
11. **Accepted offers.**
    - *Proved:* an offer is recorded with the chapter and command that it came from, and once it's
      recorded as accepted it's out of date for any other. Braille that's renamed or copied in is
      only taken for an offer if it's byte for byte what the record has for that offer. An offer is
      only taken away after its chapter was found to be up to date, or gone.
    - *Only tested:* moving an offer in, when it's remade, and its permissions.
12. **Private copies.**
    - *Proved:* the program asks Linux to keep each copy of a conversion, and its folder, for you
      alone (modes 600 and 700). A copy is only used if it has the right checksum.
    - *Only tested:* the permissions that they then get, and making a missing copy from uncorrected
      braille.
13. **Clearing away.**
    - *Proved:* a chapter's turn only clears it away if it was noted as missing for the whole
      settling time. Only that chapter's braille and offer are moved aside, and they're judged by
      its own record, on the terms of rule 1. The step that removes them first looks for the
      chapter, and only goes on if it isn't there. It only removes an offer that the record says has
      corrections after finding braille that's neither the program's own nor earlier braille.
    - *Only tested:* putting them back if the chapter returns or a correction arrives, which events
      count as going missing, finding gone chapters at a start, and files that `--type` leaves out.
14. **Being told of a removal.**
    - *Proved:* when the step that removes a gone chapter's braille succeeds, that try names the
      chapter exactly once.
    - *Only tested:* that you don't hear it when nothing was removed, the wording, that later tries
      say nothing more, and telling after a crash or a disk fault.
15. **Being told of a lost correction.**
    - *Proved:* a look that finds an offer accepted notes a loss if the record has your braille as
      changed since the offer was made. That leaves out a loss that you've been told of, an offer
      that's being remade, and one that equals your braille or the program's own. No later look
      clears the note. The step that tells you says the line exactly when the record has the note,
      and saves nothing before that. It follows every turn, unless that's skipped or the chapter has
      only just gone.
    - *Only tested:* that the note is saved and outlasts the rest of the turn, that you hear it once
      and only when it's due, the cases that are left out, and offers that have no record or weren't
      announced.
16. **Braille with no chapter.**
    - *Proved:* a stop names each such file that it finds.
    - *Only tested:* finding them, and naming them as the chapter goes and at a start.
17. **Private offers.**
    - *Proved:* the formula for an offer's mode adds nothing, and leaves the group and others
      nothing that your braille's mode lacks. If the two have one group, it takes away nothing else.
      The program only moves an offer in after the step that applies it, with the mode on record.
    - *Only tested:* reading and recording your braille's mode, applying it to an offer that waits
      or that you renamed, and what a different group gets.

**Private chapters.** The formula for first braille's permissions is proved to give nothing to a
group, or to others, who may not read the chapter. That it's applied to the chapter's real
permissions and group, and what the braille then gets, are only tested.

**The tests** on a simulated machine put a hand correction, an edit, a renamed folder, a stop or a
kill before each file operation of a conversion, and do much the same as an offer is remade, removed
or moved in, and as a gone chapter is cleared away. Random sessions check that you're told just when
accepting loses a correction, and that whatever a gone chapter leaves behind is named.

They also have slow saves, logs in the folder, files and folders that can't be read, power cuts,
failing and full disks, disks like NFS, and random sessions of edits and restarts. The scripts in
test/ use real files and processes: an edit that keeps its timestamp, saves by renaming, lost
events, converters that hang, signals, races with corrections, a book of 500 chapters plus one of 50
MB, and 1,000 corrections in 50 MB. test/nfs.sh and test/unseen.sh imitate a network disk with
strace, and are skipped without it.

**Not covered:**
- The converter runs with your rights, and is trusted when it exits with 0 and writes something.
  The tests use stand-ins, and no real braille translator.
- Where Linux can't say whether a file is open, a day is the limit. What an editor writes through
  braille that was replaced more than a day before is lost. What it writes sooner is shown within a
  minute, or when the conversion that's then running ends.
- Earlier braille is only known byte for byte. With any other change it counts as a correction, and
  so as up to date until its chapter changes. So does braille that an older version of this program
  replaced, since that only recorded the latest.
- A crash or a disk fault just after "Its braille was removed." or "were not carried." repeats it.
  After a crash during a removal on a full disk, the line may be lost, or the braille may be kept
  and announced as recovered-1.brf.
- Who may read a chapter or braille is judged by its mode and group, and not by an access control
  list.
- A disk that has neither hard links nor a rename that refuses to replace can lose a correction
  that's saved in the instant when new braille takes a free name.
