# Reviews

## 2027-01-06, at 111e5ac (after `--within`)

**No bug found.**

### What I tried
- 3,000 drawn registers (225,763 entries) against a separate model, with and without each of the
  three options. They had Xs, marks, open ends, leap days, the years -9999 to 9999, shuffled
  columns, quoted cells of several lines, blank rows, mixed line endings and a byte-order mark. The
  register, each remark's line, kind and order, the summary and the exit code all agreed. Running
  the program on its own output changed nothing.
- 16,000 registers with bare ditto marks or damaged text. None panicked. A ditto mark passed in
  silence only between rows that were otherwise blank, which NOTES.md allows.
- By hand: some fifty odd dates, DAYS from 0 to 2^63 and oddly spelled, a register twice over or
  inside a cell, other encodings, and control characters.
- A file that's cut short, replaced during the run, linked or a named pipe; a slow writer and a slow
  reader; and output that's full or closed.
- A million entries, a million columns and a cell of 20 MB. The worst, a million entries with four
  notes and a late line each, took 3.4 s and 1.8 GB.

### For the owner to decide
README.md or NOTES.md gives the rule behind each of these, so none is a bug. I ran each, and each
could hurt a user. The ticket on ditto marks already accepted the rules behind 2 to 5.

1. **A mark hides a late burial, with no note.** With `--within 30` and no `--leeway`, the entry
   `1850-03-04?,1950-03-07` gets no line, and the exit code is 0. The opposite slip, `1950?,1850`,
   gets a note that asks for a leeway. This is the open question in NOTES.md.
2. **A ditto mark for part of a name hides entries.** This register passes as `1 entry`, with exit
   code 0, though it has two, and the first is buried before the death:

       name,death,burial
       " Smith,1850-03-10,1850-03-05
       John ",1850-04-01,1850-04-03

   Rows are joined in silence too if the first ditto is a doubtful `"?`, has a no-break space after
   it, or is `"""`, one quote short of the advised `""""`. README.md warns only of a quote before a
   word.
3. **Old calendars give false alarms.** `1749-12-28,1749-01-02`, which is in order in Old Style, is a
   conflict, and the Julian `1700-02-29` is impossible. Now `--within 7` also calls
   `1752-09-02,1752-09-14` late, though in Britain that was the next day.
4. **One leeway serves both days and years.** With `--leeway 7`, a death in `1850~` and a burial on
   `1849-12-20` are a definite conflict. With `--within 7` too, a burial on `1851-01-20` is late.
5. **A mark after an interval loosens only its end.** `1850-03-10/1850-03-20~,1850-03-09` is a
   conflict even with `--leeway 7`, though she may have meant the mark for the whole interval.
6. **A dual year is read as something else, with no note.** A death in `1699/1700` is an interval of
   two years, so a burial on `1699-01-01` passes. Written as `1711-12`, it's December 1711.
7. **Redirecting onto the register destroys it.** After `tmp/main r.csv > r.csv` the shell has
   emptied the file, and the program says only that the header has no column named death. There's no
   option that saves in place.

## 2027-01-06, at 2a547a3 (a second look)

**One bug found.** It's a wrong location. No data is lost, and the exit code is right.

### Bug: a bare ditto mark is blamed on a later line that has nothing wrong with it
The input, with no options:

    name,abode,death,burial
    Ben,",1850-03-10,1850-03-05
    Cy,York,1850-04-01,1850-04-03
    Di,"Kirkgate, Leeds",1850-05-01,1850-05-03

**The right answer** is to stop with a message that names line 2, which has the only bad quote.
NOTES.md says that broken quoting "stops the run with its line number", and "so does an odd number
of bare ditto marks". Its rule 7 says that if dittos join lines, "I'm told where". Without line 4
the program does name line 2, and without line 2 the register passes.

**The program** exits with 2, and prints only:

    burial-dates: line 4: there's text after a cell's closing quote

With 5,000 entries between Ben and Di it says line 5003, so she has no clue where to look. If she
rewrites Di's cell without quotes, the blame moves on to the next quoted cell. Line 4 is also blamed
if a second ditto follows Di, or if line 2 has `"Leeds` in place of its ditto. A real register can
easily meet this, since any cell with a comma has to be quoted.

### What I tried
- Ditto marks among properly quoted cells, side by side, and in the date columns.
- The report's exact wording, where the last review compared lines and kinds. With `--any-digit`,
  367,598 dates agreed with a brute-force model in every reason and single reading. They were every
  month and day of digits and Xs in 13 years, and every year of either sign in six forms.
- Some eighty odd dates by hand, and exports with semicolons, tabs, `sep=,`, lone CRs or a Ctrl-Z.
- Large registers in which every date is rewritten: with the burial column first, blank
  rows between entries, cells of several lines, 2,000 columns, and 300 MB. Each came back exactly
  right, in 1.6 s at worst.
- Typing at a terminal with a pause of 70 s; both outputs on one pipe or terminal, blocking or not;
  stopping and resuming the run; and a write that fails partway.
- Odd file names, `/dev/stdin`, and options that are repeated or come after the file.

### For the owner to decide
These are beside the seven above. I ran each, and none breaks a written rule.

8. **A stray slash turns off the check, with no note.** `1850-03-10,1849/` and `/1850-03-10,1849`
   both exit with 0, since the slash makes an interval with an unknown end.
9. **Some reasons mislead, though the date is rightly refused.** `18500304` is called a year beyond
   four digits, `[illegible]` a set of dates, and `1850 see: note` a time of day.
10. **A file with semicolons is told that it has no column named death,** though she can see one in
    `name;death;burial`. Many spreadsheets save CSV that way, and the message doesn't mention
    commas. A no-break space after `death` gets the same message.
11. **The advice on dittos doesn't work for a date.** A bare ditto in the burial column is told to
    be `do.` or `""""`. In a date column each of those is malformed, so the entry stays unchecked
    until she writes the date out.
