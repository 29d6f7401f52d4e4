# Reviews

## 2027-01-07, at d3607b7

**One bug found,** a small one that loses no edits. The code is the same as in the review below,
whose seven gaps are still open.

### What I tried
- Every code point of Unicode's first two planes, and the tag and variation characters, in four
  positions in a name. Each name was refused, or was proposed, written and revised with 0 changes.
- Odd numbers, quotes, headings and line endings in the CSV files. Names that look like rows, form
  feeds, byte-order marks and a retired feeder that comes back, in the table in service.
- Inputs and `--out` as `/dev/fd/N`, `/dev/tty`, `/dev/shm`, and hard, dangling and looping links.
  Closed, full and appended standard streams. Odd values of `TMPDIR` and `VISUAL`.
- On a terminal: each stream redirected or piped, ed with Ctrl-C, a background start, a tiny window,
  and a paste, Ctrl-Z, SIGTERM, SIGHUP and SIGQUIT at the question.
- 100,000 feeders in 1,000 stages (5 s). All of them missing, new or in a stage of their own, and
  lines of several MB (under 1 s each).

### Bug
1. **`--out /dev/fd/N` isn't written if it's a pipe, as with the shell's `>(…)`.** In bash:

       printf 'feeder,load_mw,essential\nHospital,90,yes\nQuay,10,no\n' > f.csv
       printf 'stage,min_percent,max_percent\n1,8,12\n' > b.csv
       echo y | VISUAL=true tmp/main f.csv b.csv --out >(cat > table.txt)

   The table should reach table.txt, with exit 0, since NOTES.md says that "a device, `/dev/stdout`,
   `/dev/stderr` and `/dev/fd/N` are written to". The program holds the whole review and takes the
   yes. Then it says `/dev/fd/63: it's a pipe, a socket or a device that can't be used here`, and
   exits 3 with table.txt empty. Any edits are offered for `--from`. `--out /dev/fd/3` fails alike
   when 3 is a pipe, though it works when 3 is a plain file, and `/dev/fd/1` works as a pipe. A named
   pipe at `--out`, which NOTES.md doesn't mention, fails in the same way after the yes.

### For the owner to decide, worst first
1. **Ditto marks in an ignored column can hide a feeder.** The band is 8 to 12%, and the file was
   typed by hand:

       feeder,load_mw,essential,note
       Quay,5,no,rural
       Mill,10,no,"
       Works,50,no,"
       Town,35,yes,

   That's valid CSV, in which Works is part of Mill's note. With no warning, a table is written that
   lacks Works, and says that Quay sheds 10% of 50 MW. It really sheds 5% of 100 MW. Should a cell
   that spans lines be pointed out, or the summary count the known feeders?
2. **`--out /dev/fd/3 3>> log` empties the log first.** The question does say "Replace". But it says
   the same for `--out /dev/stdout >> log`, which appends. Should both append?
3. **A misspelled `former_name` heading turns renames off without a word.** `former name`, or the
   right heading followed by a no-break space, is taken for some other column. Each renamed feeder
   is then retired and new, as before the ticket. The list of changes does show that.
4. **After a stop for new loads, each changed load has to be retyped.** The offered `--from` carries
   nothing forward, as README.md says, so new loads for all feeders put every line at fault. Should
   resuming bring the loads up to date?
5. **Two redirections make the last question useless.** With `> log 2>&1` at a terminal, neither the
   summary nor the question is shown, but a `y` typed there writes the table. With the feeders piped
   to `/dev/stdin`, vim opens and the table passes, but the answer is no at once, even at a terminal.
6. **SIGTERM while vim is open leaves the terminal raw, with no echo.** The saved edits are kept and
   named. vim does the same by itself at SIGHUP. Should the tool restore the terminal?

## 2027-01-07, at a9b53c8

**No bug found.** The gaps below were all seen in the built program, and are for the owner to decide.

### What I tried
- 3,000 random revisions against a separate model, with renames, respellings, odd names, tabs, each
  kind of line ending, and shares at the edges of their bands. The carried rows, the verdict, the
  list of changes, the written file and a second revision all matched.
- 4,600 pairs of names that differ in case, accents, spaces or invisible characters. All were refused.
- Spreadsheet exports, the largest loads and stage numbers, and 200,000 copies of one row. A run with
  100,000 feeders and 100 stages took 1 to 2 s, with a chain of 100,000 former names too.
- Links, pipes, a full disk, a missing folder, a table that's cut short, inputs that are saved again
  during the review, and the program's output as its input.
- Four runs saying yes to one `--out` at once, 60 times. One wrote, and three kept their edits.
- vim on a terminal, with `:cq`, Ctrl-Z and a lost terminal, and Ctrl-C and Ctrl-D at the question.

### For the owner to decide, worst first
1. **A rename is ignored without a word if both names have rows, and both are in use today.** The
   band is 8 to 12%. The hospital's feeder F1 becomes F2, the old F2 is retired, and a new feeder
   is called F1. The feeder file and the table in service are:

       feeder,load_mw,essential,former_name
       F1,10,no,                                 F1    B1  1  10
       F2,10,yes,F1                              F2    -   -  10
       Town,80,no,                               Town  -   -  80

   `--revise` opens a table that passes, lists 0 changes and writes it. It says that F2 is never
   dropped, but the hospital's relay is still in B1, and the new F1's has never been set. By the
   ticket, F2 would keep B1, and be faulted as essential. A longer renumbering (1 to 2, 2 to 3, and a
   new 1) goes the same way if an old 3 had a row. NOTES.md 1 chooses this, since a former name that's
   left over from an earlier year looks just the same. Should the summary say when a former name
   that has a row was passed over?
2. **With standard output redirected, a terminal editor can't be seen.** With `VISUAL=vim` and
   `> summary.txt`, the terminal shows only vim's warning, and its screen goes into the file, above
   the summary. NOTES.md allows for redirecting. Should the editor get the terminal?
3. **Resuming without `--revise` loses the list of changes.** Run `--revise old.txt --out old.txt`,
   move a feeder and say no. The message names only `--from`. Give that in place of `--revise`, and a
   yes replaces the table in service with no list, so nothing is left to count the changes from.
   README.md says to keep `--revise`. Should the message?
4. **Names that only look alike count as two.** An essential `Hospital` and a non-essential
   `Hоspital`, with a Cyrillic о, are accepted, and the proposal drops the second, as README.md
   allows. Blocks aren't compared at all: `B1` in stage 1 passes beside `b1`, or `B1` with a
   zero-width space, in stage 2.
5. **A save as UTF-16 spoils the only copy of the edits.** The copy from the visit before is replaced
   by one with a NUL after each letter, and U+FFFD for the ø of `Søby`. NOTES.md says that the table
   has to be UTF-8. Should the last readable copy be kept?
6. **A comment at the end of a row in service can be read as the row.** `HARBOUR - - 11 # was B3 3 11`
   is taken as a feeder `HARBOUR - - 11 # was` in B3. It's retired, and the real one is new. The list
   of changes shows both.
7. **The two moments that README.md leaves open are real.** With 100,000 feeders, one that was marked
   essential 0.1 or 0.2 s after the yes, before the file existed, was still written in a block. A
   `kill -9` just as the editor closed left no copy of that visit's edits.
