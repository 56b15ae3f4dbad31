# burial-dates

Checks and normalizes the dates of a burial register, written in the Extended Date/Time Format
(EDTF), levels 0 and 1, and if you ask, with level 2's X in any digit. It keeps their doubt intact,
and flags burials that definitely come before the death, or if you ask, too long after it.

## Running it

    stet build
    tmp/main --leeway 7 example.csv > normalized.csv

The normalized register goes to standard output, and the report to standard error (add
`2> report.txt` to keep it). Don't redirect either onto the register itself.

    line 4: conflict: burial "1851-05-30" is before death "1851-06"
    line 5: impossible: death "1852-02-30": February 1852 has 29 days
    line 6: unsupported: death "1853-21": seasons aren't supported
    line 7: conflict: burial "1854-09-01" is before death "1854-09-20~"
    6 entries: 2 burials before death, 2 other problems, 0 notes

`--leeway DAYS` says how far off, either way, each uncertain or approximate date may be. Without
it those dates prove no conflict, and line 7 gets only a note that asks for it.

`--any-digit` lets [any digit be an X](#an-x-in-any-digit).

`--within DAYS` reports [a burial that comes too long after the death](#late-burials).

The exit code is 0 if there are no problems (notes don't count), 1 if there are some, 2 if the
command line or the file can't be read, and 3 if the register or the report couldn't be written.
If the register's reader stops early, as `| head` does, it may be 141, with no report.

## The register

It's a UTF-8, comma-separated file, or standard input if none is named. Its header has the columns
`death` and `burial`, among any others. If you edit it in a spreadsheet, format those two as text,
or the spreadsheet may rewrite the dates.

| Write | For |
|-|-|
| `1850`, `1850-03`, `1850-03-04`, `-0044` | a year, a month, a day, a negative year |
| `185X`, `18XX`, `1850-XX`, `1850-03-XX`, `1850-XX-XX` | unspecified digits |
| `1850?`, `1850~`, `1850%` | uncertain, approximate, both |
| `1850-03/1851~`, `1850/..`, `/1850` | some time in an interval, whose ends may be open or unknown |

Seasons, times of day, years beyond four digits and level 2's forms are reported as unsupported.
That includes an X anywhere else, as in `1850-03-1X`, unless you give `--any-digit`.

Normalizing drops the spaces around a date and before its mark, writes `x` as `X`, and merges a run
of marks, so `1850-03-xx ?~` becomes `1850-03-XX%`. A date that's refused, and everything else in
the file, comes back as it was written.

EDTF uses the Gregorian calendar, with years that begin on 1 January. Convert Julian and Old Style
dates first: a death in December and a burial the next January, still under the old year's number,
would be flagged.

### An X in any digit

With `--any-digit`, any digits of the year, month and day may be X, as EDTF level 2 allows. Leave it
out if your catalogue requires level 1. Such a date stands for the real days that agree with every
digit that's written, and is checked like any other, from the first of those days to the last.

| Date | Earliest day | Latest day |
|-|-|-|
| `1850-02-2X` | 1850-02-20 | 1850-02-28 |
| `1850-XX-31` | 1850-01-31 | 1850-12-31 |
| `1850-X1` | 1850-01-01 | 1850-11-30 |
| `18XX-02-29` | 1804-02-29 | 1896-02-29 |
| `-00X0` | -0090-01-01 | -0010-12-31 |

It's impossible if no month fits (`185X-13`), if no month that fits ever has such a day
(`1850-02-3X`), or if it could only be 29 February and no leap year fits (`18X1-02-29`). A month of
`2X`, `3X` or `4X` with no day after it is reported as a season.

If there's just one way to fill in a date's Xs, a note gives it, so that you can look at the page
again. The register keeps the X.

    line 2: note: death "1850-11-3X" can only be "1850-11-30"

### Late burials

`--within DAYS` says how soon you expect a burial, as a whole number of days, 0 or more. An entry is
*late* when the burial's earliest possible day is more than DAYS days after the death's latest
possible day. So with `--within 7`, after a death in `1850-03`, a burial on `1850-04-07` is in time,
and one on `1850-04-08` is late.

    line 3: late: burial "1950-03-07" is more than 30 days after death "1850-03-04"

That line comes after the entry's others, and counts among the summary's other problems. The option
changes neither the normalized register nor the conflicts.

The two dates that are compared are the death's end and the burial's start. A mark on either widens
it by the leeway, as it does for a conflict. An entry is never late if:
- either of the two is open or unknown, as for a death in `1850/..` or a burial in `/1950`
- either has a mark and you gave no `--leeway`
- it isn't checked for a conflict, as when a date is blank or refused

If it's late as the dates are written, and only a mark with no `--leeway` keeps it from being
called so, it gets a note in place of that line:

    line 2: note: give --leeway to decide whether burial "1950-03-07" is more than 30 days after death "1850-03-04?"

### Ditto marks

Write a ditto as `do.` or `""""`. A bare `"` starts a quoted cell, which takes in the rows up to the
next one. So a cell in any column is a *suspected ditto* if it holds a line break (LF or CRLF) and,
after any spaces or tabs, begins with a comma or a line break.

An entry with a suspected ditto gets one `malformed` line in the report, which gives its first and
last lines. It counts as one entry and one other problem. None of its lines is checked, and they
come back byte for byte. A suspected ditto in the header stops the run, with exit code 2.

So does broken quoting, which a bare `"` often causes. The message names the line on which the
broken row starts, and then the line where the quoting fails, if that's a later one:

    burial-dates: line 2: a quote joins this line to line 4, where there's text after a cell's closing quote

The rule for suspected dittos has these limits:
- A real remark of several lines that begins with a comma or a line break is reported too.
- It notices a quote only if that's followed, after any spaces or tabs, by a comma or the end of its
  line. With anything else after it, a quote can take in the rows up to the next one unnoticed. That
  includes a word (`"Leeds`, or `" Smith` above `John "`), a mark of doubt (`"?`), more quotes
  (`"""`) and a no-break space. Those rows may pass as one entry, or as the header, with exit code
  0, even if one of them is a conflict.
- Lines that join into a row of blank cells aren't reported, or counted as an entry.

So **compare the summary's count of entries with your own.** If it's lower, look for a stray quote.

## What's proved, and what's tested

The proofs about dates cover the check of one entry, from the text of its two cells to the two cells
that come back and the list of what was found. Getting your cells and options to that check, and
printing its answers, are only tested. An entry with a suspected ditto or the wrong number of cells
isn't checked, so the proofs say nothing of it.

For any two cells and any options, it's proved that:
- A valid date is normalized just as described above. It keeps exactly the digits and Xs that were
  written, no digits are joined up, no mark is moved out of the middle of a date, and each end of an
  interval keeps its uncertainty and its approximation. Any other cell keeps its text.
- A date such as `1850-03-XX` is read as exactly the days of the Gregorian calendar that agree with
  its digits. With `--any-digit`, one such as `1850-XX-04` runs from the first day that agrees to
  the last. Each end of an interval is read from its own side of the slash.
- A cell is accepted exactly when it has one of the forms above, its dates are real, and it doesn't
  definitely end before it starts. Level 2's Xs are among those forms only with `--any-digit`.
- An entry is a conflict exactly when both cells are accepted, and the burial's latest possible day
  is before the death's earliest. That compares the death's start with the burial's end. It's never
  a conflict if some days that fit those two dates are in order, or if either has a mark and no
  leeway is given. A larger leeway never turns two dates that could be in order into a conflict.
- An entry is late exactly when `--within DAYS` is given, both cells are accepted, and the burial's
  earliest possible day is more than DAYS days after the death's latest. That compares the death's
  end with the burial's start. It's never late if some days that fit those two dates are in time, or
  if either has a mark and no leeway is given.
- An entry gets the note that asks for a leeway to decide whether it's late exactly when
  `--within DAYS` is given and `--leeway` isn't, both cells are accepted, the burial's start is more
  than DAYS days after the death's end as they're written, and either of those two has a mark. So
  with no leeway, an entry whose dates would be late with some leeway is either late or has that
  note, and never both.
- No entry is both late and a conflict. `--within` changes neither whether it's a conflict nor the
  two cells that come back.
- Seasons (`1850-21` to `1850-41`, `185X-21`, and with `--any-digit`, `1850-2X` to `1850-4X`), times
  of day (`1850-03-04T10…`) and long years (`Y170000002`, or five digits or more) are refused as
  unsupported, each under its own name.
- Any other date is called impossible exactly when it has one of the forms above and no real day
  agrees with it, unless its year is `-0000`. The only other thing that's called impossible is an
  interval that definitely ends before it starts.
- Each of those impossible or unsupported dates is found, whatever is wrong with the other cell or
  with the other end of its interval. But a cell with two slashes or more is just called malformed.

Two more things are proved of one date at a time, and only tested of a whole register:
- `--any-digit` doesn't change the days that a date stands for, or the reason why it's refused,
  unless it has an X where only level 2 allows one.
- A date is found to have a single reading exactly when it has Xs and just one way of filling them
  in gives a real date. A date of level 1 never has a single reading.

It's also proved that once a register has been checked, the exit code is 0 or 1 only if writing the
register and writing the report both succeeded.

Only tested, by examples, on a million entries, and by comparing all that's printed for drawn
registers with a slow model:
- that each entry is checked with the `--leeway`, `--any-digit` and `--within` that you gave
- reading the CSV, finding its two columns or saying why one is missing, and that every row comes
  back in order, with its dates normalized and nothing else changed
- finding suspected dittos, which is also tried on drawn registers with bare ditto marks in any
  columns and rows
- the lines that are named for broken quoting, on drawn registers that are broken in each way
- which reason an impossible date is given, such as a month that doesn't exist or a day past its end
- the report: that each finding gets its line, with the right line number and wording, and the
  summary and the choice of exit code
- that a late entry's line, or the note in its place, comes last, and that `--within` leaves the
  rest of the register and the report's other remarks as they were
- the other notes, about blank dates, leeway that wasn't given and single readings, and the reading
  that such a note gives
- the other reasons for a refusal, such as level 2's forms, a time after a space or after a date
  with X, and what's malformed, such as words in brackets

It isn't proved that the program never panics. The tests also try it on damaged input.

At run time the program can only read the file that it's given, and can write no file.
