# Reviews

## 2027-01-06, at 111e5ac (after `--within`)

**No bug found.**

### What I tried
- 3,000 drawn registers (225,763 entries) against a separate model, with and without each of the
  three options. They had Xs, marks, open ends, leap days, the years -9999 to 9999, shuffled
  columns, quoted cells of several lines, blank rows, mixed line endings and a byte-order mark. The
  register, each remark's line, kind and order, the summary and the exit code all agreed. Running
  the program on its own output changed nothing.
- 16,000 registers with bare ditto marks or damaged text. None panicked. A ditto mark passed in
  silence only between rows that were otherwise blank, which NOTES.md allows.
- By hand: some fifty odd dates, DAYS from 0 to 2^63 and oddly spelled, a register twice over or
  inside a cell, other encodings, and control characters.
- A file that's cut short, replaced during the run, linked or a named pipe; a slow writer and a slow
  reader; and output that's full or closed.
- A million entries, a million columns and a cell of 20 MB. The worst, a million entries with four
  notes and a late line each, took 3.4 s and 1.8 GB.

### For the owner to decide
README.md or NOTES.md gives the rule behind each of these, so none is a bug. I ran each, and each
could hurt a user. The ticket on ditto marks already accepted the rules behind 2 to 5.

1. **A mark hides a late burial, with no note.** With `--within 30` and no `--leeway`, the entry
   `1850-03-04?,1950-03-07` gets no line, and the exit code is 0. The opposite slip, `1950?,1850`,
   gets a note that asks for a leeway. This is the open question in NOTES.md.
2. **A ditto mark for part of a name hides entries.** This register passes as `1 entry`, with exit
   code 0, though it has two, and the first is buried before the death:

       name,death,burial
       " Smith,1850-03-10,1850-03-05
       John ",1850-04-01,1850-04-03

   Rows are joined in silence too if the first ditto is a doubtful `"?`, has a no-break space after
   it, or is `"""`, one quote short of the advised `""""`. README.md warns only of a quote before a
   word.
3. **Old calendars give false alarms.** `1749-12-28,1749-01-02`, which is in order in Old Style, is a
   conflict, and the Julian `1700-02-29` is impossible. Now `--within 7` also calls
   `1752-09-02,1752-09-14` late, though in Britain that was the next day.
4. **One leeway serves both days and years.** With `--leeway 7`, a death in `1850~` and a burial on
   `1849-12-20` are a definite conflict. With `--within 7` too, a burial on `1851-01-20` is late.
5. **A mark after an interval loosens only its end.** `1850-03-10/1850-03-20~,1850-03-09` is a
   conflict even with `--leeway 7`, though she may have meant the mark for the whole interval.
6. **A dual year is read as something else, with no note.** A death in `1699/1700` is an interval of
   two years, so a burial on `1699-01-01` passes. Written as `1711-12`, it's December 1711.
7. **Redirecting onto the register destroys it.** After `tmp/main r.csv > r.csv` the shell has
   emptied the file, and the program says only that the header has no column named death. There's no
   option that saves in place.
