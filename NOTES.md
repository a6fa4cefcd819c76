# Notes

## Open questions
There are none.

## Rules that must always hold
1. An oven time covers the field life that I asked for, and one minute less wouldn't. At a
   confidence, that's for the energy behind its row.
2. A hotter oven never gets a longer time than a cooler one.
3. A time at a confidence is never shorter than that oven's time at a lower confidence, or with none.
4. Every line of my log is either used or reported as rejected with its number, and never both. A
   used line counts in the fit, even if it repeats another.
5. A log that isn't empty, and whose last byte isn't a line feed, is never read without a warning.
6. I never get a fit or an oven time from an activation energy that isn't positive, or from failures
   that are all less than 5 °C apart.
7. A fit that's printed is the likelihood's single peak, at a shape above zero. If there's no such
   peak, or the fit doesn't settle, I'm told so, and get no energy and no time. A log with a clear
   peak is never refused as not settling, within the limits that README.md gives.
8. Splitting a reading's units over several lines, or reordering lines, changes neither the counts
   of units nor the fit, beyond rounding.
9. Exit codes 0 and 1 mean that I got all the results I asked for, with a time for every oven.

## Other rules
These are the rules that neither SPEC.md nor README.md gives.

### The log
- Every field is trimmed of spaces and tabs, so a fourth field of only tabs counts as empty.
- Hours must be above zero, so a unit that's dead on arrival is a rejected line. Temperatures must
  be above absolute zero. A `no failure` line with no units is rejected.
- A count of units may be as large as 2^63 - 1.
- A reading's four parts are in lower case, with one or more spaces between them. A tab there makes
  it a rejected line.
- A log that's only a byte-order mark is one blank line, and gets the warning that it may have been
  cut short.

### The fit
- Temperatures are read to about 16 digits, so a gap that falls short of 5 °C only beyond those
  counts as 5.
- A log with no failures, or with failures that are too close, is refused for that reason, even if
  it wouldn't settle either.
- A fit is reported as not settling in each of these cases, and the message suggests `--shape`
  unless it was given:
  - The hours and ovens of the readings allow no single peak. For this, hours within a billionth of
    each other count as the same.
  - The search hasn't found a peak after 100 Newton steps.
  - The fitted shape is below 0.00005, or below 0.00005 of its own standard error, since rounding
    error could pass off a shape of zero as positive.
  - The fitted shape is above a million, since rounding error could pass off lives with no scatter
    as a peak.
  - The peak is too flat to find, or so flat that rounding could move its energy by 0.00005 eV.

### The command line
- A field life above 1e306 hours is a wrong command line.
- If `--field-hours`, `--use-temp`, `--shape` or `--confidence` is given twice, the last one counts.
  An earlier one is ignored, even if its value is wrong.

### The output
- The counts of lines and units are printed even when there's no fit.
- The warning that a log may have been cut short comes after the rejected lines, and before the
  counts.
- At a confidence, an oven at exactly the field's temperature shows the lower energy, as a hotter
  one does. So it gets no table if that energy isn't positive.
- An acceleration that's too large for a float is printed as `Infinity`, beside a time of 1 minute.
- The run stops with code 2 at the first message that can't be written to standard error.
