# Reviews

Bugs 1 to 3 below are fixed, and questions 1 to 5 are settled. The two logs under "More cases for
bug 2" are now refused, since their failures are less than 5 °C apart. Bug 4 is still open.

## 2027-01-07, of 0ce44aa

Two bugs, in both of which `--shape` refuses a log that has a clear peak. Neither gives a wrong time.

### What I tried
- About 32,000 random logs against a separate fit at 60 digits, with and without readings, `--shape`
  and `--confidence`, and with ovens on both sides of the field's temperature. The fits and tables
  agreed, with two small exceptions. Standard errors of hundreds of eV or more were a little off.
  So were times of over a million minutes: four under ten million were a minute out, either way.
  The peaks that it missed were very flat or near a shape of zero, but for one that led to bug 1.
- 287,000 logs whose energy is exactly zero got no fit. 425,000 with extreme temperatures, hours and
  counts gave no panic and no NaN.
- On 3,000 simulated burn-ins, the lower bound at 60, 90 and 99% was above the true energy in about
  39%, 5 to 8% and under 0.4% of the fits.
- Odd values of `--confidence`, CR LF, byte-order marks, UTF-16, a log twice over, a log cut short,
  a link, a pipe, and the program's own output as its input.
- A million lines, each with its own oven: 1 to 3 seconds, and up to 14 with `--shape 100`.

### Bug 1: readings with a clear peak are refused at an ordinary given shape

    $ cat log.csv
    100, 8, 5, 1 failed since 0
    105, 500, 2649, 2351 failed since 0
    175, 8, 0, 5000 failed since 0
    $ tmp/main log.csv --shape 1

**The right answer** is 1.5020 eV, with a standard error of 0.2037, and exit code 0. The 60-digit fit
and a plain search of the likelihood both find that peak. README.md says that a log with a peak
settles, and none of its exceptions fits: the energy is well told, the counts are ordinary, and the
shape is below 10. With 1000 in place of 5000, the program gives 1.4734 eV (0.2194).

**The program** prints the counts and "the fit didn't settle at the given shape", and exits with 3.

Two more:

| Log | Shape | Right answer | Note |
|-|-|-|-|
| `105, 24, 20`<br>`125, 1000, 87, 913 failed since 0`<br>`150, 48, 0, 1000 failed since 0` | 3 | 2.0204 eV (0.0717) | It's fitted at 2.5 and at 3.1. |
| `100, 8, 0`<br>`105, 96, 37, 40 failed since 0`<br>`175, 8, 0, 77 failed since 0` | 3 | 0.6908 eV (0.0847) | It has only 155 units. |

About 200 of 34,000 random logs of this form were refused so, at shapes from 1 to 3. Each has an early
failure in the coolest oven, and every unit of the hottest failed by its first reading. I saw none
without `--shape`, and none among logs simulated from the model.

### Bug 2: cold survivors that tell nothing stop a fit at a steep given shape

    $ cat log.csv
    150, 12.2, 0
    150, 14.7, 0
    180.6, 0.135, 0
    180.0, 0.178, 0
    179.6, 0.185, 0
    179.7, 0.266, 0
    179.6, 0.356, 195
    170, 0.014, 0
    170, 0.0239, 0
    169.8, 0.0251, 99997
    -40, 8760, 10000, no failure
    $ tmp/main log.csv --shape 10

**The right answer** is 1.8391 eV, with a standard error of 0.0389. The program gives just that
without the last line, whose units were too cold to age. README.md's exception for a large given
shape is for readings whose peak is too flat. This log has no readings, and its peak is sharp.

**The program** prints the counts and "the fit didn't settle at the given shape", and exits with 3.

This is rare: 4 of 16,700 odd logs, and none of 620,000 more likely ones with a given shape.

### For the owner to decide
These aren't bugs, but each could hurt a user.
1. **Should a last line with no line ending get a warning?** A log that's cut short is fitted as if
   whole. Without its last two bytes, samples/boards.csv ends in `150, 112, 18`, and gives 2.7730 eV
   in place of 0.9834. For 8760 hours at 55 °C, the 125 °C oven then gets 1 minute in place of 1163,
   with no message and exit code 0.
2. **Should `--confidence` with `--shape` say that it takes the shape as exact?** Only README.md
   does. For 8760 hours at 55 °C, samples/readings.csv gives 18687 minutes at 125 °C and 99%. With
   `--shape 0.3` it gives 338, under the same "with 99% confidence" and with no warning, though the
   log itself puts the shape at 0.4955, 2.3 standard errors away.
3. **The open question in NOTES.md,** on a bound that isn't positive. The program does as it says
   there, and refusing seems the safe choice.

## 2027-01-07, of 3ac9779

Two new bugs: a log with a peak is refused without `--shape` too, and one exit code is wrong. Neither
gives a wrong time. The code is the same as at the review above, so the numbering goes on from it.
Question 4 matters most, since there a user gets 1 minute with no warning.

### What I tried
- About 225,000 random logs of kinds that the last review didn't name: measured temperatures such as
  84.9 beside an oven's set one, weak units mixed in, field returns, ovens stopped at different hours
  and large lots. I checked about 36,000 against a separate fit at 50 digits, including every one that
  didn't settle. Where both found a peak, they agreed.
- Shuffling the lines of about 160,000 of those never changed the exit code or the message.
- 4,000 field lives with two decimals, in an oven at the field's temperature: every time was exact.
- The command line: negative and signed numbers, `=`, `--`, empty and missing values, odd file names,
  a folder, 40,000 ovens, and closed or full streams.
- Odd text: 21 near misses of a good line, a 100 MB line, NUL bytes and lone CRs were all rejected.
  A pipe that gives a byte at a time, and a log replaced during the run, were read whole.
- A million lines that are all rejected, have no scatter or have measured temperatures: 5 seconds at most.

### Bug 3: a log with a peak is refused without `--shape`

    $ cat log.csv
    84.9, 108, 0
    84.5, 47, 0
    85, 70, 0
    85, 159, 0
    84.9, 129, 0
    85, 168, 5000, no failure
    175, 48, 0, 5 failed since 0
    $ tmp/main log.csv

**The right answer** is 1.0035 eV (standard error 0.4955), a shape of 1.7113 (0.7652), and exit code
0. The 50-digit fit and a plain search of the likelihood both find that peak. With 4000 in place of
5000, the program gives 0.9834 eV (0.4889), and with 10000 it gives 1.0658 (0.5163). So the peak
isn't too flat to find, and README.md's known bug is only for `--shape`.

**The program** prints the counts and "the fit didn't settle", and exits with 3. The message suggests
`--shape`, but `--shape 1` is refused too, where 1.5803 eV (0.5778) is right.

Two more, also without `--shape`:

| Log | Right energy | Right shape |
|-|-|-|
| `125, 162, 0`<br>`124.9, 139, 0`<br>`125, 168, 5000, no failure`<br>`150, 24, 0, 10 failed since 0` | 1.8188 eV (0.5994) | 8.5431 (6.0405) |
| `85, 67, 0`<br>`84.9, 133, 0`<br>`85, 168, 1000, no failure`<br>`150, 24, 0, 5 failed since 0` | 1.3827 eV (1.1406) | 1.7305 (1.2233) |

115 of 42,000 random logs of this form were refused so. In those that I looked at, a failure was
logged a little cooler than a large lot of survivors, and every unit of the hottest oven had failed
by its first reading. It may share a cause with bug 1, but a cure for `--shape` alone would miss it.

### Bug 4 (minor): help that can't be written exits with 101

    $ tmp/main --help > /dev/full

**The right answer** is exit code 2, which README.md gives for output that couldn't be written. A fit
sent to /dev/full gets that. **The program** says "The program couldn't write its standard output."
and exits with 101, which isn't in README.md's table. So it does with `--help >&-`.

### More cases for bug 2
It also happens below a shape of 10, and with no cold survivors. Each of these logs has no readings,
and gets "the fit didn't settle at the given shape". 13 of 44,500 odd logs without readings did.

| Log | Shape | Right answer |
|-|-|-|
| `126, 167.9, 500, no failure`<br>`86, 24, 1000000`<br>`175, 168, 5, no failure`<br>`85, 3890, 0` | 8 | 0.3565 eV (0.1640) |
| `175, 167.9, 77, no failure`<br>`200, 168, 1`<br>`200.1, 2580, 0`<br>`200, 167.9, 1`<br>`200, 0.298, 0`<br>`200, 24, 1000000, no failure` | 3 | 0.5635 eV (3.5718) |

### For the owner to decide
4. **Should failures within a degree or so of each other count as one oven, or an energy far above a
   few eV get a warning?** NOTES.md draws the line at 0.000014 °C. This is a single 125 °C oven, with
   each failure at its measured temperature and the survivors at the set one:

       125.2, 0.8, 0
       124.9, 5.2, 0
       125.3, 21, 0
       125.1, 47.5, 0
       125.2, 96, 0
       125.1, 151, 0
       125, 168, 194, no failure

   It gives 389.1735 eV (128.8036), which is truly the likelihood's peak. For 8760 hours at 55 °C,
   the oven gets **1 minute "with 99% confidence", with no warning and exit code 0.** Written with
   125 on every line, the log is refused. Of 3,000 such logs with 0.2 °C of noise, 1,104 got 1 minute
   at 90% with no warning.
5. **Should an empty fourth field count as none?** A spreadsheet with a column for "no failure"
   writes a failure as `105,6.5,0,`, which is rejected. Each is reported, but only failures are lost,
   so any fit of the rest is skewed. The two samples together, written that way, give 1.6108 eV from
   14 of their 34 lines, with exit code 1.
