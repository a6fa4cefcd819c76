# Reviews

## 2027-01-07, of 0ce44aa

Two bugs, in both of which `--shape` refuses a log that has a clear peak. Neither gives a wrong time.

### What I tried
- About 32,000 random logs against a separate fit at 60 digits, with and without readings, `--shape`
  and `--confidence`, and with ovens on both sides of the field's temperature. The fits and tables
  agreed, with two small exceptions. Standard errors of hundreds of eV or more were a little off.
  So were times of over a million minutes: four under ten million were a minute out, either way.
  The peaks that it missed were very flat or near a shape of zero, but for one that led to bug 1.
- 287,000 logs whose energy is exactly zero got no fit. 425,000 with extreme temperatures, hours and
  counts gave no panic and no NaN.
- On 3,000 simulated burn-ins, the lower bound at 60, 90 and 99% was above the true energy in about
  39%, 5 to 8% and under 0.4% of the fits.
- Odd values of `--confidence`, CR LF, byte-order marks, UTF-16, a log twice over, a log cut short,
  a link, a pipe, and the program's own output as its input.
- A million lines, each with its own oven: 1 to 3 seconds, and up to 14 with `--shape 100`.

### Bug 1: readings with a clear peak are refused at an ordinary given shape

    $ cat log.csv
    100, 8, 5, 1 failed since 0
    105, 500, 2649, 2351 failed since 0
    175, 8, 0, 5000 failed since 0
    $ tmp/main log.csv --shape 1

**The right answer** is 1.5020 eV, with a standard error of 0.2037, and exit code 0. The 60-digit fit
and a plain search of the likelihood both find that peak. README.md says that a log with a peak
settles, and none of its exceptions fits: the energy is well told, the counts are ordinary, and the
shape is below 10. With 1000 in place of 5000, the program gives 1.4734 eV (0.2194).

**The program** prints the counts and "the fit didn't settle at the given shape", and exits with 3.

Two more:

| Log | Shape | Right answer | Note |
|-|-|-|-|
| `105, 24, 20`<br>`125, 1000, 87, 913 failed since 0`<br>`150, 48, 0, 1000 failed since 0` | 3 | 2.0204 eV (0.0717) | It's fitted at 2.5 and at 3.1. |
| `100, 8, 0`<br>`105, 96, 37, 40 failed since 0`<br>`175, 8, 0, 77 failed since 0` | 3 | 0.6908 eV (0.0847) | It has only 155 units. |

About 200 of 34,000 random logs of this form were refused so, at shapes from 1 to 3. Each has an early
failure in the coolest oven, and every unit of the hottest failed by its first reading. I saw none
without `--shape`, and none among logs simulated from the model.

### Bug 2: cold survivors that tell nothing stop a fit at a steep given shape

    $ cat log.csv
    150, 12.2, 0
    150, 14.7, 0
    180.6, 0.135, 0
    180.0, 0.178, 0
    179.6, 0.185, 0
    179.7, 0.266, 0
    179.6, 0.356, 195
    170, 0.014, 0
    170, 0.0239, 0
    169.8, 0.0251, 99997
    -40, 8760, 10000, no failure
    $ tmp/main log.csv --shape 10

**The right answer** is 1.8391 eV, with a standard error of 0.0389. The program gives just that
without the last line, whose units were too cold to age. README.md's exception for a large given
shape is for readings whose peak is too flat. This log has no readings, and its peak is sharp.

**The program** prints the counts and "the fit didn't settle at the given shape", and exits with 3.

This is rare: 4 of 16,700 odd logs, and none of 620,000 more likely ones with a given shape.

### For the owner to decide
These aren't bugs, but each could hurt a user.
1. **Should a last line with no line ending get a warning?** A log that's cut short is fitted as if
   whole. Without its last two bytes, samples/boards.csv ends in `150, 112, 18`, and gives 2.7730 eV
   in place of 0.9834. For 8760 hours at 55 °C, the 125 °C oven then gets 1 minute in place of 1163,
   with no message and exit code 0.
2. **Should `--confidence` with `--shape` say that it takes the shape as exact?** Only README.md
   does. For 8760 hours at 55 °C, samples/readings.csv gives 18687 minutes at 125 °C and 99%. With
   `--shape 0.3` it gives 338, under the same "with 99% confidence" and with no warning, though the
   log itself puts the shape at 0.4955, 2.3 standard errors away.
3. **The open question in NOTES.md,** on a bound that isn't positive. The program does as it says
   there, and refusing seems the safe choice.
