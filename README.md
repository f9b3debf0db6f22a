# Fresh Braille Folder

Keeps the braille beside each chapter of a book ready for embossing. It watches a folder on Linux,
runs your own converter on each chapter that changes, and reports in short plain lines.

## Running it

Build it with `stet release -o out/fresh-braille`. Then name a folder and a converter:

    out/fresh-braille [OPTIONS] FOLDER CONVERTER [ARGUMENT...]

In the converter's arguments, `{in}` stands for a private copy of the chapter, and `{out}` for the
file to write. Without `{in}` the chapter is its standard input, and without `{out}` its standard
output is the braille. To try it with a stand-in for a converter:

    mkdir book
    echo cells > book/one.txt
    out/fresh-braille book tr a-z A-Z

That writes book/one.txt.brf, and again after each edit, until you press Ctrl-C. You hear:

    fresh-braille is watching book.
    one.txt is ready.
    1 chapter, none out of date.
    Stopped. 1 chapter, none out of date.

With files in place of streams:

    out/fresh-braille --timeout 5m book sh -c 'tr a-z A-Z < {in} > {out}'

| Option, before the folder | Meaning | Default |
|-|-|-|
| `--type EXTENSION` | Which files are chapters. Repeat it for several | txt, md, html, htm, xhtml, xml, tex, rtf, docx, odt, epub |
| `--braille-type EXTENSION` | What's added to a chapter's name for its braille | brf |
| `--settle DURATION` | How long a chapter has to be left alone first | 1s |
| `--timeout DURATION` | The converter's time limit for one chapter | 1m |

If the converter fails or hangs, the old braille stays, and you hear which chapter is out of date.
Save the chapter to try again. Braille that you corrected by hand is kept, so to get new braille for
that chapter, rename or delete yours. The program remembers its work in the folder's .fresh-braille.

## How sure it is

**Proved:**
- A braille file's name never counts as a chapter's, and no two chapters have the same one.
- What's offered as new braille is what was read back from a converter that finished and exited
  with 0. It's only moved into place after the chapter was read again and matched the snapshot. An
  edit in the instant after that is caught by the next turn, which is only tested.
- A file that a swap displaced is only removed just after it was read, and found to be braille that
  the program's record lists. Putting a correction back, and keeping the record right, are only
  tested.
- Braille counts as fresh exactly when its checksum, the chapter's and the command's are those in
  the record, and a chapter is only converted when it's judged out of date.
- The schedule gives no chapter a turn before it has settled, and forgets none. Noticing the saves
  is only tested.

**Tested** on a simulated machine: a hand correction or an edit before each file operation of a
conversion, crashes, power cuts, failing and full disks, disks that can't exchange two files, random
sessions of edits and restarts, and what's reported. The scripts in test/ use real files and
processes: an edit that keeps its timestamp, saves by renaming, converters that hang, signals, races
with corrections, and a book of 500 chapters plus one of 50 MB.

**Not covered:** the converter runs with your rights, and is trusted when it exits with 0 and writes
something. The tests use stand-ins, and no real braille translator.
