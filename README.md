# burnin

Reliability engineers burn in boards in hot ovens, so that early failures happen there and not in the
field. This command tells them how long to run each oven. It reads a log of the failures seen so far,
and fits an activation energy, which says how much heat speeds failures up. From that, it works out
how many whole minutes in each oven cover a required life in the field.

## Running it
The log is a text file. Each line has an oven's temperature in °C, the hours on test, and the number
of units that were taken out then, still running. These lines of samples/boards.csv say that three
boards failed at 105 °C, and that the other 197 were still running after 168 hours:

    105, 6.5, 0
    105, 58, 0
    105, 139, 0
    105, 168, 197, no failure

Build the program with `stet build`, which writes tmp/main. Then give it the log, the field life in
hours and the temperature in the field:

    $ tmp/main samples/boards.csv --field-hours 8760 --use-temp 55
    Lines: 22 used, 0 rejected
    Units: 20 failed, 580 still running

    Activation energy: 0.9834 eV (standard error 0.4301, 95% interval 0.1404 to 1.8263)
    Weibull shape: 0.4741 (standard error 0.1053)

    To cover 8760 field hours at 55 °C:
    Oven °C  Acceleration  Minutes
        105         99.29     5294
        125        452.13     1163
        150       2458.49      214

So an hour at 125 °C ages a board as much as 452 hours at 55 °C, and 1163 minutes there cover a year.
A Weibull shape below 1 means that failures grow rarer with age. If the energy's 95% interval reaches
zero, you get the results with a warning, and the exit code stays the same.

The program times the ovens in the log, unless you name others, as in `--oven 135 --oven 140`. An
oven that's cooler than the field is allowed, and gets a time longer than the field life. Without
`--field-hours` and `--use-temp`, it prints only the counts and the fit. Without a file, it reads
standard input.

## How far to trust it
- **The step from a fit to the oven times is proved.** Each time is the smallest whole number of
  minutes that covers the field life at its row's acceleration, and a hotter oven never gets a longer
  time than a cooler one. That the acceleration follows the Arrhenius law is only tested.
- **It's proved that no line goes missing.** Each is either used or reported as rejected, and never
  both. Telling a good line from a bad one is only tested.
- **The fit's numbers are only tested.** That includes the energy, the shape, their standard errors
  and the 95% interval. The program checks on every run that the energy is positive and that the fit
  has settled, and prints no fit otherwise.
- **The times have no safety margin unless you add `--confidence`.** Even then, they're only as good
  as the log and the model, and a sensor's noise in the temperatures can make them absurd.

The [last section](#what-is-proved-and-what-is-tested) has the full list, with the limits of each
proof.

## Writing a log
A line stands for one failure, unless a fourth field says otherwise.

| Line | Meaning |
|-|-|
| `125, 47.5, 0` | A unit failed after 47.5 hours, and the run went on. |
| `150, 112, 189` | A unit failed after 112 hours, and the run ended there with 189 still running. |
| `125, 168, 194, no failure` | The run was stopped after 168 hours, with 194 still running. |
| `150, 48, 50, 6 failed since 24` | A reading: 6 units that worked at 24 hours were found failed at 48, and 50 others were taken out then, still running. |

Log each oven at its set temperature, and not at what a sensor read. A log can't tell a sensor's
noise from a real difference, so the hottest and the coolest failure must be at least 5 °C apart, or
there's no fit. Survivors, readings with 0 failed and rejected lines don't widen that gap. In a log
that passes, each line keeps its own temperature.

The 5 °C rule doesn't catch all such noise. An oven that lost every unit by its first reading counts
toward the gap, though it may tell nothing about the energy. Such an oven can let a sensor's noise
through, and give an absurd energy and a time of 1 minute, with no warning.

A fourth field that's empty, or only spaces, counts as none, so a spreadsheet's `105,6.5,0,` is one
failure. A line with five fields is rejected, even if the fifth is empty.

Count each surviving unit once, on the line where its run ends. A line that the program can't read,
even a heading or a blank, is listed on standard error with its number, and the rest are still fitted.

End the last line with a line feed, like the others. Without one, you're warned that the log may have
been cut short, and the results and the exit code stay the same. A cut just after a line's end can't
be noticed.

## Readings
If boards are only tested at set hours, log each test as a reading. Logging its failures at the
reading's own hour misleads the fit, and can halve the energy. This is the hottest oven of
samples/readings.csv, which began with 500 units:

    150, 24, 0, 15 failed since 0
    150, 48, 50, 6 failed since 24
    150, 96, 0, 7 failed since 48
    150, 168, 413, 9 failed since 96

The count is a whole number, zero or more. The earlier hour is zero or more, and below the line's
hours. Each line stands alone, so gaps may overlap, and readings mix with other lines in any order.
A reading with 0 failed is used, and its oven is timed, even if no unit was taken out. A reading
with no units at all doesn't affect the fit.

## A known shape
One reading at the same hour in every oven can't tell the Weibull shape from the energy. If you know
the shape from earlier lots, give it with `--shape`, from 0.01 to 100. It works on any log.

    $ cat samples/once.csv
    105, 168, 990, 10 failed since 0
    125, 168, 976, 24 failed since 0
    150, 168, 941, 59 failed since 0
    $ tmp/main samples/once.csv --shape 0.5
    Lines: 3 used, 0 rejected
    Units: 93 failed, 2907 still running

    Activation energy: 1.0913 eV (standard error 0.1826, 95% interval 0.7335 to 1.4492)
    Weibull shape: 0.5000 (given)

The standard error then takes the shape as exact.

## Times at a confidence
Ordinarily the times have no margin, so about half of them are too short. To allow for the
uncertainty in the energy, add `--confidence P` beside `--field-hours` and `--use-temp`:

    $ tmp/main samples/readings.csv --field-hours 8760 --use-temp 55 --confidence 90
    Lines: 12 used, 0 rejected
    Units: 54 failed, 1446 still running

    Activation energy: 1.3310 eV (standard error 0.3414, 95% interval 0.6618 to 2.0002)
    Weibull shape: 0.4955 (standard error 0.0863)

    To cover 8760 field hours at 55 °C, with 90% confidence:
    Oven °C  Energy eV  Acceleration  Minutes
        105     0.8934         65.20     8062
        125     0.8934        258.44     2034
        150     0.8934       1203.60      437

Each row comes from a one-sided bound on the energy: the fitted energy less z standard errors, both
unrounded. For an oven that's cooler than the field they're added, since that gives it the longer
time. P has to be one of these:

| P | 60 | 80 | 90 | 95 | 99 |
|-|-|-|-|-|-|
| z | 0.253347 | 0.841621 | 1.281552 | 1.644854 | 2.326348 |

It works with readings, `--shape` and `--oven`. The bound is only as good as the standard error,
which is rough when there are few failures, and takes a given shape as exact.

If the lower bound isn't positive, the log doesn't show at that confidence that heat speeds up
failures. You then get the fit, a message and exit code 3, but no table, unless every oven is cooler
than the field. That happens to samples/boards.csv at 99%. Log more failures, or ask for less
confidence.

## Logs that can't be fitted
A log gets no fit if it has no failures, if they're all less than 5 °C apart, or if the fitted energy
isn't positive. An energy below 0.00005 eV, which would print as 0.0000, counts as not positive.

A log whose likelihood has no single peak at a shape above zero is reported as not settling. These
logs need `--shape`:
- Every oven has one reading since 0, and either those are all at the same hour or there are only
  two ovens.
- All ovens are read at the same hours, and every failure is found at the first reading, or every
  failure at the last.

Even `--shape` doesn't help two ovens, in one of which every unit had failed by its first reading,
or a log whose failures are all less than 5 °C apart.

## Exit codes
| Code | Meaning |
|-|-|
| 0 | Every line was used, and the results were printed. |
| 1 | The results were printed, but some lines were rejected. |
| 2 | The command line is wrong, or the log couldn't be read, or the results or a message couldn't be written. |
| 3 | There's no fit: it didn't settle, its energy isn't positive, or the log doesn't have failures at least 5 °C apart. Or there's a fit but no table, since the energy's bound at `--confidence` isn't positive. |
| 4 | An oven would need more than 2^53 minutes, so it has no time. |
| 101 | The text of `--help` couldn't be written. |

Codes 3 and 4 are given even if lines were rejected. If the results or a message couldn't be
written, the code is 2, whatever else happened.

## The model
Lives are Weibull, with one shape for all ovens and a scale that follows the Arrhenius law. A
failure at a reading counts as the chance of failing between its two hours. Newton's method
maximizes the likelihood, and the standard errors come from its curvature at the peak, so they're
rough when there are few failures. Without `--confidence`, the oven times use the best estimate of
the energy, with no margin for its uncertainty. The times come from the energy and the acceleration
before they're rounded for printing.

## What is proved and what is tested
The proofs are about floating-point arithmetic as the program does it, and about runs that don't
crash. The likelihood, the energy and shape that come from it, their standard errors and the 95%
interval are only tested. So are reading the command line and the log's text, adding up the counts,
and printing the fit and the messages. `stet prove` checks the proofs, and `stet test --scripts` runs
the tests.

### Proved about the log
- If reading the log fails partway, nothing is fitted.
- Each line is either used or rejected, and never both. Every rejected line is reported, or else the
  exit code is 2, and no other line is listed as rejected. That good lines are used and bad ones
  rejected is only tested.
- A log whose last byte isn't a line feed gets a warning that it may have been cut short, even if
  there's no fit, or else the exit code is 2. No other log does. The log is still fitted as it stands.
  The warning's words, and that it comes just once, are only tested.

### Proved about the fit
- Every unit on a used line goes into the model once, with its own temperature and hours, even if
  the line repeats another. So does a reading's earlier hour. Converting the temperatures and hours to
  the model's scales is only tested.
- A shape that you gave is the fit's shape, and no other shape is marked as given. No fit has a shape
  below 0.00005. That the energy is fitted at the given shape is only tested.
- No energy and no time comes from failures that are all less than 5 °C apart. The proof allows a
  billionth of a degree for rounding. That exactly 5 as written is enough, and any less isn't, is only
  tested, to 12 decimals.
- A fit is refused only for the reason given: no failures, failures less than 5 °C apart, not
  settling, or an energy below 0.00005 eV. You're told the reason, and get no energy and no times.
  "Not settling" means that the program found no clear peak at a shape clearly above zero, though the
  log may still have one. Failures whose 1/kT is within 0.000001 per eV are too close as well, which
  only matters above 240,000 °C.
- A fit whose 95% interval reaches zero comes with a warning, or else the exit code is 2.

### Proved about the oven times
- Each time is the smallest whole number of minutes that covers the field hours, at that row's
  unrounded acceleration. A row has no time only if 2^53 minutes aren't enough. That the acceleration
  matches the Arrhenius formula is only tested, and one below about 1e-308 counts as zero.
- In one table, a hotter oven never gets a longer time than a cooler one. An oven that's no hotter
  than the field never gets less time than the field life itself.
- Without a confidence, each oven is timed from the fitted energy. With one, it's timed from that
  energy less z standard errors, or plus them if it's cooler than the field. It isn't proved that
  times at P% confidence are long enough P% of the time.
- At a confidence, the table is refused exactly when one of its ovens would be timed from an energy
  that's below 0.00005 eV or isn't finite. You're told so.
- For the same fit and requirement, a time at a confidence is never shorter than that oven's time at
  a lower confidence, or with none.

### Proved about the output
- The output is the counts, then any fit, then the table if you asked for one, and nothing else. It
  stops early only at a refusal, or if reading or writing fails.
- The table has each oven that you named, or else each oven on a used line, even one with only
  survivors. Each is there once, coolest first, with its own minutes in full, and at a confidence its
  own energy. Printing the heading and the acceleration, and laying out the table, are only tested.
- With a valid command line, a run on a log exits with 0 to 4 as listed above. In particular, 0 and 1
  mean that all the results were printed, and 3 and 4 are given even if lines were rejected. The code
  for a wrong command line is only tested, and no proof covers `--help`.

### Checked on every run
Before it prints a fit, the program checks that:
- The energy is at least 0.00005 eV, and the shape is above zero.
- The hours and ovens of any readings allow a peak.
- The likelihood curves down in every direction at the fit, and one more Newton step would barely
  move it.
- The peak isn't so flat that rounding could move the energy by 0.00005 eV.

It's proved that these checks are never skipped. The arithmetic in the last three is only tested, and
so is that they look at the right likelihood.

### Only tested
Besides what's named above, the tests cover these things:
- The fit and its errors, against a textbook data set, a plain version of the model and simulated
  ovens, with and without readings, and at a given shape.
- That readings with no single peak at a shape above zero are refused. The check of their layout is
  compared with a search of every direction, on small logs.
- That splitting or reordering readings leaves the fit the same, and that a very short gap gives
  the fit of failures at that hour.
- That a log with no scatter at all in its lives doesn't settle, and that a search gets just 100 steps.
- That a log with a peak does settle, even a lopsided one, one with almost no scatter, one with cold
  survivors or one whose hottest oven had lost every unit by its first reading. One with so little
  scatter that its shape would be above about 50,000 may still be reported as not settling. So may
  readings whose peak is too flat to find: when they barely tell the shape or the energy, when their
  counts differ a trillionfold, or when a given shape of 10 or more suits them very badly. Near that
  limit, a standard error of thousands of eV can be off in its fourth digit. With units within a
  billionth of a degree of absolute zero, an energy that isn't positive may be reported that way too.
- A log of a million lines, which takes about a second, or five with a large `--shape`.
- A million readings. They take under a second if they share a few hours, and about five if each has
  its own. With a large `--shape`, those can take fifteen, and a search that doesn't settle longer.
