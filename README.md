# burial-dates

This command is for archivists who transcribe old burial registers, where a digit may be unreadable
or a date only rough. You give it a register with a death date and a burial date for each entry,
written in the Extended Date/Time Format (EDTF), levels 0 and 1. It gives the register back with its
dates spelled in one standard way and their doubt intact. It also reports the dates that it can't
accept, and each *conflict*, which is a burial that definitely comes before the death.

## Running it

The file example.csv holds this register:

    name,death,burial
    Ann Bell,1850-03-04,1850-03-07
    John Cole,1850-03-xx ?~,1850-03-02
    Mary Dunn,1851-06,1851-05-30
    Tom Eyre,1852-02-30,1852-03-02
    Jane Ford,1853-21,1853-04/1853-05
    Will Gray,1854-09-20~,1854-09-01

Build the program, and run it on that file:

    stet build
    tmp/main --leeway 7 example.csv > normalized.csv

The register comes out in normalized.csv. Only John Cole's death is spelled differently:

    name,death,burial
    Ann Bell,1850-03-04,1850-03-07
    John Cole,1850-03-XX%,1850-03-02
    Mary Dunn,1851-06,1851-05-30
    Tom Eyre,1852-02-30,1852-03-02
    Jane Ford,1853-21,1853-04/1853-05
    Will Gray,1854-09-20~,1854-09-01

The report appears on your screen:

    line 4: conflict: burial "1851-05-30" is before death "1851-06"
    line 5: impossible: death "1852-02-30": February 1852 has 29 days
    line 6: unsupported: death "1853-21": seasons aren't supported
    line 7: conflict: burial "1854-09-01" is before death "1854-09-20~"
    6 entries: 2 burials before death, 2 other problems, 0 notes

The register goes to standard output and the report to standard error, so add `2> report.txt` to
keep the report. **Don't redirect either onto the register itself,** since that empties the file
before the program can read it.

There are three options:
- `--leeway DAYS` says how far off, either way, each uncertain or approximate date may be. Without
  it those dates prove no conflict, and line 7 gets only a note that asks for it.
- `--any-digit` lets [any digit be an X](#an-x-in-any-digit).
- `--within DAYS` reports [a burial that comes too long after the death](#late-burials).

The exit code is 0 if there are no problems (notes don't count), 1 if there are some, 2 if the
command line or the file can't be read, and 3 if the register or the report couldn't be written.
If the register's reader stops early, as `| head` does, it may be 141, with no report.

## The register

The register is a UTF-8, comma-separated file. If you name none, it's read from standard input. Its
header has the columns `death` and `burial`, among any others. If you edit it in a spreadsheet,
format those two as text, or the spreadsheet may rewrite the dates.

| Write | For |
|-|-|
| `1850`, `1850-03`, `1850-03-04`, `-0044` | a year, a month, a day, a negative year |
| `185X`, `18XX`, `1850-XX`, `1850-03-XX`, `1850-XX-XX` | unspecified digits |
| `1850?`, `1850~`, `1850%` | uncertain, approximate, both |
| `1850-03/1851~`, `1850/..`, `/1850` | some time in an interval, whose ends may be open or unknown |

Seasons, times of day, years beyond four digits and level 2's forms are reported as unsupported.
That includes an X anywhere else, as in `1850-03-1X`, unless you give `--any-digit`.

Normalizing drops the spaces around a date and before its mark, writes `x` as `X`, and merges a run
of marks, so `1850-03-xx ?~` becomes `1850-03-XX%`. A date that's refused, and everything else in
the file, comes back as it was written.

EDTF uses the Gregorian calendar, with years that begin on 1 January. Convert Julian and Old Style
dates first: a death in December and a burial the next January, still under the old year's number,
would be flagged.

### An X in any digit

With `--any-digit`, any digits of the year, month and day may be X, as EDTF level 2 allows. Leave it
out if your catalogue requires level 1. Such a date stands for the real days that agree with every
digit that's written, and is checked like any other, from the first of those days to the last.

| Date | Earliest day | Latest day |
|-|-|-|
| `1850-02-2X` | 1850-02-20 | 1850-02-28 |
| `1850-XX-31` | 1850-01-31 | 1850-12-31 |
| `1850-X1` | 1850-01-01 | 1850-11-30 |
| `18XX-02-29` | 1804-02-29 | 1896-02-29 |
| `-00X0` | -0090-01-01 | -0010-12-31 |

It's impossible if no month fits (`185X-13`), if no month that fits ever has such a day
(`1850-02-3X`), or if it could only be 29 February and no leap year fits (`18X1-02-29`). A month of
`2X`, `3X` or `4X` with no day after it is reported as a season.

If there's just one way to fill in a date's Xs, a note gives it, so that you can look at the page
again. The register keeps the X.

    line 2: note: death "1850-11-3X" can only be "1850-11-30"

### Late burials

`--within DAYS` says how soon you expect a burial, as a whole number of days, 0 or more. An entry is
*late* when the burial's earliest possible day is more than DAYS days after the death's latest
possible day. So with `--within 7`, after a death in `1850-03`, a burial on `1850-04-07` is in time,
and one on `1850-04-08` is late.

    line 3: late: burial "1950-03-07" is more than 30 days after death "1850-03-04"

That line comes after the entry's others, and counts among the summary's other problems. The option
changes neither the normalized register nor the conflicts.

The two dates that are compared are the death's end and the burial's start. A mark on either widens
it by the leeway, as it does for a conflict. An entry is never late if:
- either of the two is open or unknown, as for a death in `1850/..` or a burial in `/1950`
- either has a mark and you gave no `--leeway`
- it isn't checked for a conflict, as when a date is blank or refused

If it's late as the dates are written, and only a mark with no `--leeway` keeps it from being
called so, it gets a note in place of that line:

    line 2: note: give --leeway to decide whether burial "1950-03-07" is more than 30 days after death "1850-03-04?"

### Ditto marks

Write a ditto as `do.` or `""""`. A bare `"` starts a quoted cell, which takes in the rows up to the
next one. So a cell in any column is a *suspected ditto* if it holds a line break (LF or CRLF) and,
after any spaces or tabs, begins with a comma or a line break.

An entry with a suspected ditto gets one `malformed` line in the report, which gives its first and
last lines. It counts as one entry and one other problem. None of its lines is checked, and they
come back byte for byte. A suspected ditto in the header stops the run, with exit code 2.

So does broken quoting, which a bare `"` often causes. The message names the line on which the
broken row starts, and then the line where the quoting fails, if that's a later one:

    burial-dates: line 2: a quote joins this line to line 4, where there's text after a cell's closing quote

The rule for suspected dittos has these limits:
- A real remark of several lines that begins with a comma or a line break is reported too.
- It notices a quote only if that's followed, after any spaces or tabs, by a comma or the end of its
  line. With anything else after it, a quote can take in the rows up to the next one unnoticed. That
  includes a word (`"Leeds`, or `" Smith` above `John "`), a mark of doubt (`"?`), more quotes
  (`"""`) and a no-break space. Those rows may pass as one entry, or as the header, with exit code
  0, even if one of them is a conflict.
- Lines that join into a row of blank cells aren't reported, or counted as an entry.

So **compare the summary's count of entries with your own.** If it's lower, look for a stray quote.

## What's proved, and what's only tested

A proof covers every possible input, while a test covers only those that were tried. For any entry
whose two dates are checked, with any options, these things are proved:

- **Your transcription is kept.** Normalizing never adds, drops or changes a digit or an X, and
  never loses a date's doubt. A date that's refused keeps its text.
- **Dates mean what they say.** A cell is accepted exactly when it has one of the forms above, its
  dates are real, and it doesn't definitely end before it starts. Each date runs from the first
  Gregorian day that agrees with its digits to the last.
- **Bad dates are found.** Each impossible date in those forms is found, and a real date is never
  called impossible. Seasons, and times of day and long years as in `1850-03-04T10:00` and
  `Y170000002`, are found to be unsupported. But a cell with several slashes is just malformed.
- **Conflicts are definite.** Two accepted dates are a conflict exactly when the burial's latest
  possible day is before the death's earliest.
- **Late burials are definite.** Two accepted dates are late exactly by [the rule
  above](#late-burials), and the note in place of that line is given just as it says. No entry is
  both late and a conflict, and `--within` changes neither the conflicts nor the normalized dates.
- **Doubt needs leeway.** With no `--leeway`, a mark on either of the two dates that are compared
  rules out a conflict or a late burial.

It's also proved that a checked register ends with exit code 0 or 1 only if writing the register and
writing the report both succeeded.

The rest is only tested, on examples, on a million entries, and on random registers whose answers
are worked out separately. That includes:

- reading the file, finding its columns, and passing your dates and options to the check
- noticing ditto marks, broken quoting and rows with the wrong number of cells
- giving every row back in order, with nothing but its dates changed
- the report's lines, line numbers, wording and summary, and the choice of exit code
- which reason an impossible date is given, the other reasons for refusing a date, and the other
  notes
- that the program doesn't crash, even on a damaged file

The program can only read the file that you give it, and can't write to any file itself.
