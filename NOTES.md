# Notes

## Open questions
1. **Should an oven that lost every unit by its first reading count toward the 5 °C?** It does now,
   as its units are failures. But it can tell nothing, and leave the fit resting on a sensor's noise.
   One oven with failures from 124.9 to 125.3 °C is refused. Add `150, 24, 0, 5 failed since 0`, and
   it gives 389 eV and 1 minute at 99%, with no warning. Not counting such an oven would also refuse
   the log with failures from 84.5 to 85 °C and a lost oven at 175, which you asked to have fitted.

## Rules that must always hold
1. An oven time covers the field life that I asked for, and one minute less wouldn't. At a
   confidence, that's for the energy behind its row.
2. A hotter oven never gets a longer time than a cooler one.
3. Every line of my log is either used or reported as rejected with its number, and never both. A
   used line counts in the fit, even if it repeats another.
4. I'm never given a fit or an oven time from an activation energy that isn't positive.
5. A fit that's printed is the peak of the likelihood. If it doesn't settle, I'm told so instead.
6. Exit codes 0 and 1 mean that I got all the results I asked for, with a time for every oven.
7. A log whose likelihood has no single peak at a shape above zero never gets an energy or a time.
8. Splitting a reading's units over several lines, or reordering lines, changes neither the counts
   of units nor the fit, beyond rounding.
9. A time at a confidence is never shorter than that oven's time at a lower confidence, or with none.
10. I never get an energy or a time from failures that are all less than 5 °C apart.
11. A log that isn't empty, and whose last byte isn't a line feed, is never read without a warning.
12. A log with a clear peak is never refused as not settling, within the limits that README.md gives.

## Other rules
- An energy below 0.00005 eV, which would print as 0.0000, is refused as not positive. No larger
  one is. That goes for the fitted energy, and for a bound on it at a confidence.
- A fitted shape below 0.00005, or below 0.00005 of its own standard error, is reported as not
  settling, since rounding error could pass off a shape of zero as positive.
- A fitted shape above a million is reported as not settling, since rounding error could pass off
  lives with no scatter as a peak.
- A peak that's too flat to find is reported as not settling. That includes one so flat that rounding
  could move its energy by 0.00005 eV.
- Temperatures are read to about 16 digits, so a gap that falls short of 5 °C only beyond those
  counts as 5.
- Failures are also refused as too close if their 1/kT differs by no more than 0.000001 per eV, since
  rounding could then break rule 4. With a gap of 5 °C, that takes ovens above 240,000 °C.
- A log with no failures, or with failures that are too close, is refused for that reason, and not
  as one that doesn't settle.
- The message for a fit that doesn't settle suggests `--shape`, unless it was given. That goes for
  any log, with or without readings.
- A fit that hasn't settled after 100 Newton steps is reported as not settling.
- In deciding whether readings have a peak, hours within a billionth of each other count as the same.
- If the energy is positive but its 95% interval reaches zero, the results are printed with a
  warning, and the exit code doesn't change.
- Oven times use the energy and the acceleration before they're rounded for printing.
- Hours must be above zero, so a unit that's dead on arrival is a rejected line. Temperatures must
  be above absolute zero. A `no failure` line with no units is rejected.
- A fourth field of only tabs counts as empty too, since every field is trimmed of them.
- A reading with no units at all is used. It leaves the fit as it was, but its oven is timed.
- A reading's count may be as large as the third value, 2^63 - 1. Its four parts are in lower case,
  with one or more spaces between them. A tab there makes it a rejected line.
- A field life above 1e306 hours is a wrong command line.
- An acceleration that's too large for a float is printed as `Infinity`, beside a time of 1 minute.
- If `--field-hours`, `--use-temp`, `--shape` or `--confidence` is given twice, the last one counts.
  An earlier one is ignored, even if its value is wrong.
- At a confidence, an oven at exactly the field's temperature shows the lower energy, as a hotter
  one does. So it gets no table if that energy isn't positive.
- An oven that's cooler than the field is allowed, and gets a time longer than the field life.
- Ovens are listed coolest first, and each only once. The log's ovens are those on its used lines,
  including any in which nothing failed.
- The warning that a log may have been cut short comes after the rejected lines, and before the
  counts. A log that's only a byte-order mark is one blank line, and gets the warning.
- The counts of lines and units are printed even when there's no fit.
- If several exit codes apply, 3 or 4 is given and not 1, and 2 is given if the output was lost.
- The run stops with code 2 at the first message that can't be written to standard error.
