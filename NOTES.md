# Notes

## Open questions about the spec
There are none.

## Rules that must always hold
1. An accepted table lists every known feeder exactly once, at its known load, and no other feeder.
2. An accepted table's stages are numbered 1 to k with none skipped.
3. An essential feeder is never in any block of an accepted table.
4. In an accepted table, each stage's shed load lies within its target band of system load.
5. The tool's comments never change what my table means.
6. No table is written until it has passed and I've said yes. What's written is what I saw, and so
   is any list of changes.
7. If a run stops before the table is written, the edits that I saved aren't lost.
8. A table is written only if it passes against the feeder and band files as they stand after my
   yes.
9. My yes never replaces a table that was put there after my run began.
10. No two feeders in an accepted feeder file, and no two blocks in an accepted table, have names
    that resemble each other.
11. Carrying a table forward never changes a known feeder's block or stage, even if it's renamed,
    and loses none of my comments.
12. Making just the listed changes to the table in service, as it stands after my yes, gives every
    feeder its block and stage in the written table.
13. A feeder that's only renamed gives the crews no work.
14. A revision never guesses whose a row is.
15. No feeder or band is lost inside another's cell, with one limit that the owner accepts. Ditto
    marks in several ignored columns can still hide one, if a space follows the mark that ends a
    line. README.md has the example.

## Other rules

**Inputs and names**
- A load can't be negative. System load has to be above 0, and at most 10,000,000 MW.
- In a cell of the feeder or band file, a line break is an LF or a CR, even at the cell's end.
- A feeder's name may have spaces, and a run of them counts as one. It can't start with `#`, or have
  a control character or U+FFFD. The same goes for a former name, with or without `--revise`, and a
  cell that has only spaces is empty. A block's name is one word.
- For whether names resemble each other, case goes by Unicode's full default folding. So ß is SS,
  and Turkish ı isn't the small form of I, nor i that of İ.

**Checking**
- Both ends of a band are inside it. So a table can stop short of the last band only if the bands
  that it leaves out start at 0%.
- A stage that's outside its band is reported once, under its first line.
- If a faulty table comes back unchanged, the tool asks before it opens the editor again.

**Stopping**
- Saving a table with no rows gives up, even if it has comments. The copy of the edits then has the
  table as it was before, with any new comments below it.
- If the editor exits with an error, as after vim's `:cq`, the run stops, even if it saved a table
  that would pass. The tool offers the file that has what it saved, in whatever encoding, for
  `--from`. It leaves the copy of earlier edits as it was, and names that too. A lost terminal or a
  SIGTERM closes the editor, and stops the run in the same way.
- Ctrl-C and Ctrl-\ belong to the editor while it's open. At any other time a request to stop ends
  the run, but only once the edits are copied and the copy is named.
- With no terminal, the end of standard input means no. So does a terminal on which keys that were
  typed early can't be thrown away, such as one that refuses raw mode.
- A run that writes its table removes its own copy of the edits, and never a file given to `--from`.

**Writing**
- `--out` is also refused at the start if it's a file that can't be read, a socket, a `/dev/fd/N`
  that isn't open, or a link that can't be followed, as into a folder that doesn't exist.
- A link at `--out` stays a link, and the file that it leads to gets the table.
- A pipe, a device, `/dev/stdout`, `/dev/stderr` and `/dev/fd/N` are written to, and not compared.
  But a pipe that only appears during the review isn't waited for, and the write fails.
- A file that the question didn't say would be replaced isn't replaced, whatever it has.
- The tool ends each line that it writes with LF.

**Files that change during the review**
- A change to an input stops the run even if the table would still pass. A name or a former name
  that's only respelled is a change, and former names count even without `--revise`. A plain file
  that a pipe has replaced has changed too.
- If the table in service is also `--out`, under any name, a stop names it as `--out` does. If it
  has been removed, the stop names it as `--revise` does.

**Revising**
- The table in service is read like a `--from` table, and is checked even with `--from`. A refusal
  names its first line that's at fault, counting the tool's comments too.
- A carried line isn't rewritten just for a run of spaces in its name, or for a load of 9 in place
  of 9.000.
- A rewritten line keeps its indent, the column where its block starts, and those where its stage
  and its load end. Where there's no room, cells are one space apart. A gap with a tab in it stays
  as it is. New feeders take the columns of the last row of the table in service.
- A new spelling of a block's name is a change for the crews.
- In the list of changes, a retired feeder and a renamed feeder's old name are spelled as in the
  table in service. A control character in either, or in a block's name, is shown and written as
  U+FFFD. A renamed feeder is sorted by today's name.
