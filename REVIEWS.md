# Reviews

## 2027-01-07, at a9b53c8

**No bug found.** The gaps below were all seen in the built program, and are for the owner to decide.

### What I tried
- 3,000 random revisions against a separate model, with renames, respellings, odd names, tabs, each
  kind of line ending, and shares at the edges of their bands. The carried rows, the verdict, the
  list of changes, the written file and a second revision all matched.
- 4,600 pairs of names that differ in case, accents, spaces or invisible characters. All were refused.
- Spreadsheet exports, the largest loads and stage numbers, and 200,000 copies of one row. A run with
  100,000 feeders and 100 stages took 1 to 2 s, with a chain of 100,000 former names too.
- Links, pipes, a full disk, a missing folder, a table that's cut short, inputs that are saved again
  during the review, and the program's output as its input.
- Four runs saying yes to one `--out` at once, 60 times. One wrote, and three kept their edits.
- vim on a terminal, with `:cq`, Ctrl-Z and a lost terminal, and Ctrl-C and Ctrl-D at the question.

### For the owner to decide, worst first
1. **A rename is ignored without a word if both names have rows, and both are in use today.** The
   band is 8 to 12%. The hospital's feeder F1 becomes F2, the old F2 is retired, and a new feeder
   is called F1. The feeder file and the table in service are:

       feeder,load_mw,essential,former_name
       F1,10,no,                                 F1    B1  1  10
       F2,10,yes,F1                              F2    -   -  10
       Town,80,no,                               Town  -   -  80

   `--revise` opens a table that passes, lists 0 changes and writes it. It says that F2 is never
   dropped, but the hospital's relay is still in B1, and the new F1's has never been set. By the
   ticket, F2 would keep B1, and be faulted as essential. A longer renumbering (1 to 2, 2 to 3, and a
   new 1) goes the same way if an old 3 had a row. NOTES.md 1 chooses this, since a former name that's
   left over from an earlier year looks just the same. Should the summary say when a former name
   that has a row was passed over?
2. **With standard output redirected, a terminal editor can't be seen.** With `VISUAL=vim` and
   `> summary.txt`, the terminal shows only vim's warning, and its screen goes into the file, above
   the summary. NOTES.md allows for redirecting. Should the editor get the terminal?
3. **Resuming without `--revise` loses the list of changes.** Run `--revise old.txt --out old.txt`,
   move a feeder and say no. The message names only `--from`. Give that in place of `--revise`, and a
   yes replaces the table in service with no list, so nothing is left to count the changes from.
   README.md says to keep `--revise`. Should the message?
4. **Names that only look alike count as two.** An essential `Hospital` and a non-essential
   `Hоspital`, with a Cyrillic о, are accepted, and the proposal drops the second, as README.md
   allows. Blocks aren't compared at all: `B1` in stage 1 passes beside `b1`, or `B1` with a
   zero-width space, in stage 2.
5. **A save as UTF-16 spoils the only copy of the edits.** The copy from the visit before is replaced
   by one with a NUL after each letter, and U+FFFD for the ø of `Søby`. NOTES.md says that the table
   has to be UTF-8. Should the last readable copy be kept?
6. **A comment at the end of a row in service can be read as the row.** `HARBOUR - - 11 # was B3 3 11`
   is taken as a feeder `HARBOUR - - 11 # was` in B3. It's retired, and the real one is new. The list
   of changes shows both.
7. **The two moments that README.md leaves open are real.** With 100,000 feeders, one that was marked
   essential 0.1 or 0.2 s after the yes, before the file existed, was still written in a block. A
   `kill -9` just as the editor closed left no copy of that visit's edits.
