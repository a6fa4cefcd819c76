# Notes

## Open questions
1. **What does a log line mean?** The spec names three values and no format. A line
   `125, 37.5, 4` is taken as one failure at 125 °C after 37.5 hours, at which point 4 other units
   were taken out, still running. The third value is not a running count of what's left in the
   oven. A run that the clock ends has no failure to hang its survivors on, so such a line may add
   `no failure`.
2. **Which likelihood?** The spec doesn't name a life distribution. Lives are taken as Weibull,
   with one fitted shape for all ovens and an Arrhenius scale. Early failures have a falling rate,
   and a constant-rate model would bias the energy.
3. **Should headings, comments and blank lines be let through?** The spec says that every line is
   used or reported, so they're reported as rejected like any other line that isn't data.
4. **Should a fit be refused when it's this close to rounding error?** The spec only refuses an
   energy that isn't positive and a fit that doesn't settle. The program also refuses a positive
   energy below 0.00005 eV, and failures within about 0.00001 °C of each other. Without those
   limits, an energy of exactly zero can be given as positive. Lives with so little scatter that
   the shape would be above about 50,000 have a peak, but may be reported as not settling. Finding
   it would take a search that's accurate on a much narrower ridge.
5. **Should failures at one temperature ever be fitted?** They're always refused. If both a hotter
   and a cooler oven have survivors, the likelihood can still have a peak, but its energy would
   rest on those survivors alone.

## Rules that must always hold
1. An oven time covers the field life that I asked for, and one minute less wouldn't.
2. A hotter oven never gets a longer time than a cooler one.
3. Every line of my log is either used or reported as rejected with its number, and never both. A
   used line counts in the fit, even if it repeats another.
4. I'm never given a fit or an oven time from an activation energy that isn't positive.
5. A fit that's printed is the peak of the likelihood. If it doesn't settle, I'm told so instead.
6. Exit codes 0 and 1 mean that I got all the results I asked for, with a time for every oven.

## Other rules
- An energy below 0.00005 eV, which would print as 0.0000, is refused as not positive. No larger
  one is.
- Failures at only one temperature are refused, even if other ovens have survivors. They count as at
  one temperature if 1/kT differs by no more than 0.000001 per eV, which is 0.000014 °C at 125 °C.
- A fit that hasn't settled after 100 Newton steps is reported as not settling.
- If the energy is positive but its 95% interval reaches zero, the results are printed with a
  warning, and the exit code doesn't change.
- Oven times use the energy and the acceleration before they're rounded for printing.
- Hours must be above zero, so a unit that's dead on arrival is a rejected line. Temperatures must
  be above absolute zero. A `no failure` line with no units is rejected.
- A field life above 1e306 hours is a wrong command line.
- An acceleration that's too large for a float is printed as `Infinity`, beside a time of 1 minute.
- If `--field-hours` or `--use-temp` is given twice, the last one counts.
- An oven that's cooler than the field is allowed, and gets a time longer than the field life.
- Ovens are listed coolest first, and each only once. The log's ovens are those on its used lines,
  including any in which nothing failed.
- The counts of lines and units are printed even when there's no fit.
- If several exit codes apply, 3 or 4 is given and not 1, and 2 is given if the output was lost.
- The run stops with code 2 at the first message that can't be written to standard error.
