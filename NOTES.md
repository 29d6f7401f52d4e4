# Notes

## Open questions about the spec
None.

## Rules that must always hold
1. An accepted table lists every known feeder exactly once, at its known load, and no other feeder.
2. An accepted table's stages are numbered 1 to k with none skipped.
3. An essential feeder is never in any block of an accepted table.
4. In an accepted table, each stage's shed load lies within its target band of system load.
5. The tool's comments never change what my table means.
6. No table is written until it has passed and I've said yes, and what's written is what I saw.
7. If I stop before the table is written, the edits that I saved aren't lost.
8. A table is written only if it passes against the feeder and band files as they stand after my
   yes.
9. My yes never replaces a table that was put there after my run began, and a stop for that never
   loses my edits.
10. No two feeders in an accepted feeder file have names that resemble each other.
11. Carrying a table forward never changes a known feeder's block or stage, and loses none of my
    comments.
12. The list of changes that I confirm is the one that's written. Making just those changes to the
    table in service, as it stands after my yes, gives every feeder its block and stage in the
    written table.
13. A feeder that's only renamed keeps its block and stage, and gives the crews no work.
14. A revision never guesses whose a row is.
15. No feeder or band is lost inside another's cell, with one limit that the owner accepts. Ditto
    marks in several ignored columns can still hide one, if a space follows the mark that ends a
    line. README.md has the example.
16. No two blocks in an accepted table have names that resemble each other.

## Other rules
- System load is the typical load of all known feeders, essential ones included. Load that's on no
  listed feeder isn't counted. A feeder can't export power, so a negative load is refused.
- A table can stop short of the last band only if the bands that it leaves out start at 0%.
- A block trips as one, so it has one stage. A stage may have several blocks.
- A load can't be changed in the table. It has to equal the one in the feeder file.
- Both ends of a band are inside it. A share is rounded only where it's shown.
- In a cell of the feeder or band file, a line break is an LF or a CR, even at the cell's end.
- A former name's spaces are read as a feeder name's are, and it's refused for the same characters,
  with or without `--revise`. A cell that has only spaces is empty.
- In a table, a feeder's name is case-sensitive. It may have spaces, and a run of them counts as
  one. It can't start with `#` or have a control character. A block's name is one word, and a new
  spelling of it is a change for the crews.
- For whether names resemble each other, case goes by Unicode's full default folding. So ß is SS,
  and Turkish ı isn't the small form of I, nor i that of İ. An accented letter is the same
  whether it's stored as one character or as a letter and an accent.
- A comment is a whole line, since a name may have a `#` in it.
- System load has to be above 0, and at most 10,000,000 MW, which is more than the world's.
- A missing feeder or an empty stage has no line, so it's reported at the top. A stage that's
  outside its band is reported once, under its first line.
- If a faulty table comes back unchanged, the tool asks before it opens the editor again.
- If the editor exits with an error, as after vim's `:cq`, the run stops, even if it saved a table
  that would pass. The tool offers the file that has what it saved for `--from`. It leaves the copy
  of earlier edits as it was, and names that too. A lost terminal or a SIGTERM closes the editor,
  and stops the run in the same way.
- Ctrl-C and Ctrl-\ belong to the editor while it's open. At any other time a request to stop ends
  the run, but only once the edits are copied and the copy is named.
- If standard output is redirected, the summary is also shown on the terminal that asks.
- Enter by itself at the last question means no, and a no ends the run. With no terminal, answers
  are read as lines of standard input, and its end means no.
- On a terminal, keys that were typed before a question are thrown away, and don't answer it. If
  they can't be, as on a terminal that refuses raw mode, the answer is no.
- The question says when `--out` would replace a file. One that appears after it's asked isn't
  replaced. `--out` can't be the feeder or band file.
- `--out` is also refused at the start if it's a socket, a `/dev/fd/N` that isn't open, or a link
  that can't be followed, as into a folder that doesn't exist.
- After the yes, an input has changed if it gives other feeders, former names, loads, essential
  marks or bands, even if the table would still pass, or if it can no longer be read or accepted. So
  has a plain file that a pipe has replaced. Every file that has changed is named, `--out` too, and
  the table is offered for `--from` even if it wasn't edited.
- A name that's only respelled during the review has changed, whether it's in the table in service
  or is a former name. Former names count even without `--revise`.
- `--out` is compared by its contents, so one that's there and can't be read is refused at the
  start. A pipe, a device, `/dev/stdout`, `/dev/stderr` and `/dev/fd/N` are written to, and not
  compared. But a pipe that only appears during the review isn't waited for, and the write fails.
- The written file is the engineer's lines as they were saved, less trailing spaces, below the
  summary.
- Saving a table with no rows gives up. The copy of the edits then has the table as it was before,
  with any new comments below it.
- A table's lines may end with LF, CR LF or CR, in any mix, whether it comes from the editor or from
  `--from`. An LF with up to three CRs just before it is one ending. The tool writes LF.
- A table has to be saved as UTF-8, and isn't converted. Other bytes come back from the editor as
  U+FFFD, in the copy of the edits too. So a line that has U+FFFD is at fault until it's retyped,
  even if it's a comment, and a feeder's name can't have one. `--from` refuses a file that isn't
  UTF-8, and a failed editor may leave one, which then has to be converted first.
- The copy of the edits is in the temporary folder, and needn't outlast a restart. A `kill -9` in
  the moment after the editor closes may lose that visit's edits.
- The copy of a run's edits is removed once that run writes its table. A file given to `--from`
  is never removed.
- The table in service (`--revise`) is read like a `--from` table, and needn't pass today's checks.
  It's refused, even with `--from`, if it can't be read, has no rows, has a line that can't be read,
  or has two names that are equal or resemble each other. The first such line is reported, counting
  the tool's comments too.
- A carried line is only rewritten if its name, spelling or load is wrong. A run of spaces in a name
  isn't another spelling, and 9 is the same load as 9.000.
- A rewritten line keeps its indent, the column where its block starts, and those where its stage
  and its load end. Where there's no room, cells are one space apart. A gap with a tab in it stays
  as it is. New feeders take the columns of the last row of the table in service.
- In the list of changes, a retired feeder and a renamed feeder's old name are spelled as in the
  table in service. A control character in either, or in a block's name, is shown and written as
  U+FFFD. A renamed feeder is sorted by today's name.
- If the table in service is also `--out`, under any name, a stop names it once, as `--out` does.
  If it has been removed, the run stops, and names it as `--revise` does.
