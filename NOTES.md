# Notes

## Open questions about the spec
- **Which files are documents?** The spec doesn't say. They're chosen by extension, so that pictures
  and editors' scratch files never reach the converter, and `--type` changes the list.
- **What about a braille file that was there before the program?** Nothing says who wrote it, so it
  counts as corrected by hand, unless it's byte for byte what the converter makes from the chapter.
- **What if a disk can't exchange two files in one step,** as NFS can't? Then "atomically" and "never
  overwritten" pull apart, and the correction wins: the old braille is moved aside and checked
  before the new is moved in. For that instant there's no braille file, but never half of one.

## Rules that must always hold
1. Braille that I corrected by hand is never overwritten, even if I save it at the last instant.
2. My braille file is always whole. A converter that fails or hangs leaves the last good one, and
   so does a crash.
3. Braille made from a chapter that I've changed since is thrown away, and made again.
4. Every edit is converted once it has settled, whatever its timestamp and however it was saved.
5. The program's own writes never set off another conversion.
6. When a chapter's braille can't be brought up to date, I'm told which chapter, in a plain line.
7. My chapters are never changed.
