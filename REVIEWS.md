# Reviews

Bugs 3 and 6 are open. Bugs 1, 2, 4 and 5 are fixed, as are the second review's first three points for the owner, and the question on `--since` is settled.

## 2027-01-08, at 7803f0f

Three bugs. The first two hide a large, lasting slowdown from a daily run. Each input below is a list of one test's times, from build 1 on. To run one, pipe it into `try`:

    stet build
    echo build,note > tmp/none.csv
    try() {
      awk 'BEGIN { print "build,test,ms" } { print NR ",a," $1 }' > tmp/case.csv
      tmp/main tmp/case.csv tmp/case --known tmp/none.csv "$@"
    }

### Bug 1: a few timeouts turn a slowdown into a speedup

**Input.** 100 ms through build 20, and 150 ms through 60. Five lone builds time out, and record 60,000 ms.

    seq 60 | awk '{ print (/^(4|11|17|35|52)$/ ? 60000 : $1 <= 20 ? 100 : 150) }' | try

**Right answer.** A new slowdown of 50% at build 21, and exit 4, which is what it gives if those five are blank. SPEC.md expects occasional wild results, and rule 7 in NOTES.md says that a slowdown is found despite them. The timeouts go on after build 21, so nothing stopped there.

**What it did.** `0 slowdowns, 1 speedup`, `New slowdowns: 0` and exit 0:

     -42.5%  a, build 21, 100.0/60000 to 150.0 ms, stops flipping

The same times backward, which are a speedup, give a new slowdown of 74% and exit 4.

It needs no special placing. Each row here is from 1,000 drawn histories of 100 builds at 100 ms and 30 at 120 ms, with 0.5% noise:

| Wild results, at random throughout | No slowdown is listed | No shift of 19% to 21% is listed |
|-|-|-|
| 2% are 60,000 ms | 0 | 2 |
| 5% are 60,000 ms | 25 | 79 |
| 8% are 60,000 ms | 198 | 378 |
| 8% are 300 ms | 5 | 389 |

### Bug 2: a lasting slowdown is missed if it was reverted three times, long before

**Input.** 100 ms, except for 130 ms in builds 501-510, 1001-1010 and 1501-1510, and in all 500 builds from 2001 on.

    seq 2500 | awk '{ print ($1 > 2000 || ($1 > 500 && ($1 - 1) % 500 < 10) ? 130 : 100) }' | try --since 1900

**Right answer.** A new slowdown at build 2001, and exit 4 (rule 7), as it gives with only two reverts. There, 490 builds in a row at 100 ms are followed by 500 at 130 ms, and no earlier slow stay lasted over ten. Even if the six old changes count as flipping, NOTES.md makes stopping a shift.

**What it did.** `0 slowdowns, 0 speedups`, `New slowdowns: 0` and exit 0. The test is listed as flipping, at `100.0/130.0 ms`, and isn't watched. It's the same with a little noise, and without `--since`.

With a little noise, two reverts and a blip were enough: 130 ms in builds 301-310, 601-602, 901-910 and 1201-1500 gave no shift either.

### Bug 3: a shift is reported between identical results

**Input.** Builds 11 to 16 all take 0.960 ms.

    printf '%s\n' 1.791 1.803 1.209 1.165 1.182 1.207 1.743 1.786 1.870 1.440 0.960 0.960 0.960 0.960 0.960 0.960 4.605 4.559 7.127 7.888 7.268 7.302 7.204 7.141 7.137 6.980 | try

**Right answer.** No shift in builds 12 to 16, since nothing changed.

**What it did.** Beside the shifts at 11 and 17, it gives a third its own group, and counts it as a speedup:

     +0.00%  a, build 14, 0.9600 to 0.9600 ms

This is rare. It's cut down from the only such case in about 260,000 jumbled histories.

### For the owner to decide

I tried each of these. They follow from a written rule or a named limit, but could hurt a user.

- **A slowdown that was never fixed can be marked as recovered.** With 30 builds each at 100, 150, 180 and 120 ms, and the first slowdown known, fixing that one also clears the +20%. The run exits with 0, and the test is still 20% slower.
- **One that's gone can stay new.** A test at 100 ms flips to 150 ms on every second build from 51 to 100, then to 200 ms on every fourth up to 150, and is back at 100 ms for 100 builds. Its +22.9% at build 51 is still new, and gives exit 4. Recovery multiplies the shifts' sizes, as the ticket asked, but those of a test that flips don't multiply out to its real change.
- **A test with three speeds gets false steps far more often on a long history.** At random among 100, 120 and 140 ms, 10 of 200 did over 300 builds, and 125 of 200 over 10,000. README.md said 3% or 4%, and now gives both.
- **A slowdown in one of two runs isn't mentioned.** If each build is run twice, and one run is 50% slower from build 31 on, there's no shift, flip or remark, since the lower time counts.
- **A name with brackets doesn't match itself.** A known or machines row for `sort[1000]` misses that test, and labels `sort1`, whose slowdown then isn't new.
- **`--since` keeps a range that straddles BUILD**, which is the open question in NOTES.md. `--since 21` gives exit 4 for builds 19-23. And with `--since 90`, a known row for build 25 silences a slowdown in builds 20-100.
- **A test that flips may first show a slowdown as a speedup.** After flips between 100 and 150 ms, five builds at 110 ms are -10.2%.
- **Limits that were accepted before are unchanged.** Going from slow 20% of the time to 80% gives no shift. Nor does getting 2% slower on each of 30 builds, which is 78% in all and is headed "steady". One result at the old level on a machine change's own build loses the label. Six noisier builds at the end gave a false step in 13 of 200 histories.

### Tried, with no bug found

- About 260,000 jumbled histories, with gaps, flips, wild results and coarse timers, each with and without `--since`. None panicked, `--since` kept just the right shifts with the same sizes and marks, and no plain dot, step or band on its charts was outside them. I also looked at one page in a browser.
- Steps of one timer tick, histories of 6 to 17 builds, noise of 20%, and one stray in each of 6,000 steady histories, of which one got a step, of -0.84%.
- A byte-order mark, CR LF, every row twice, a file twice over, files cut short, the largest build, extreme times, wrong values of `--since`, and markup and control characters in names and notes.
- Input from a pipe, through a link, in a page's place and from the program's own summary. Links in a page's place, a full standard output, and four runs at once into one folder.
- 800 tests over 10,000 builds, 30,000 tests, 100,000 builds, and 1,000 steps in one test. None took over 4 seconds.

## 2027-01-08, second review, at c4c3ebc

Three more bugs, in the same code. The first hides a large, lasting slowdown from a daily run. The commands use `try`, from above.

### Bug 4: four lone strays hide a slowdown of 50%

**Input.** 100 ms through build 40, and 150 ms through 80. Builds 5, 12, 46 and 53 record 900, 1,700, 3,000 and 350 ms. Unlike in bug 1, no two strays are alike.

    seq 80 | awk '{ print (/^5$/ ? 900 : /^12$/ ? 1700 : /^46$/ ? 3000 : /^53$/ ? 350 : $1 <= 40 ? 100 : 150) }' | try

**Right answer.** A new slowdown of 50% at build 41, and exit 4, since rule 7 says that it's found despite wild results. That's what it gives if build 53 is blank, or is 500 ms.

**What it did.** `0 slowdowns, 0 speedups`, `New slowdowns: 0` and exit 0. The test isn't watched, and its chart says `steady at 124.2 ms`, a speed that no build had. No shift is found with any whole time from 333 to 417 ms at build 53.

I saw it only where most results repeat exactly, as whole milliseconds do, and it's uncommon. I drew 3,000 histories in whole milliseconds, of 40 builds at 20 ms and 30 at 26 ms, with 3% of the results made 1.3 to 3 times as slow. Five listed no slowdown. Here's one:

    seq 70 | awk '{ print (/^(3|29)$/ ? 31 : /^43$/ ? 44 : /^49$/ ? 69 : $1 <= 40 ? 20 : 26) }' | try

### Bug 5: one stray makes a test that flips "steady"

**Input.** A test changes between 20 and 30 ms on every second build, for 200 builds. Build 100 alone takes 45 ms.

    seq 200 | awk '{ print ($1 == 100 ? 45 : $1 % 4 < 2 ? 20 : 30) }' | try

**Right answer.** It's listed as flipping, at `20.00/30.00 ms`, as it is if that build is blank or 50 ms. It changes speed about 100 times with no result in between, and NOTES.md asks for six.

**What it did.** It isn't listed as flipping, and its chart says `steady at 24.59 ms`. With the flips drawn at random, one result of 45 ms gave a wrong answer in 272 of 300 histories, and one of 13 ms in 297. Without the stray, none did.

### Bug 6: a machine label runs off the overview

This one is minor, and took build numbers as long as a date and time.

**Input.**

    seq 60 | awk 'BEGIN { print "build,test,ms" } $1 != 30 { printf "202701080032%02d,a,%d\n", $1, $1 < 30 ? 1000 : $1 % 2 ? 1500 : 2100 }' > tmp/case.csv
    printf 'build,change\n20270108003230,Replaced the Windows test machine with a new one in rack 12\n' > tmp/machines.csv
    tmp/main tmp/case.csv tmp/case --machines tmp/machines.csv

**Right answer.** The shift's row in `overview-001.svg` stays on the page, so that what it shows of the label is true.

**What it did.** In Chromium, the row runs out of its card and is cut off by the page's edge, so it reads "in rack 1". The summary has the whole label.

### For the owner to decide

I tried each of these. They follow from a written rule or are near a named limit, but could hurt a user.

- **A noisy spell hides a slowdown well after the test is quiet again.** After 100 builds at 100 ms and 40 that scatter around it, 20 in a row at 120 ms give no shift and no remark, exit 0 and `steady at 100.1 ms`. With 20% noise in the spell and 0.5% outside it, that slowdown was missed in 718 of 1,000 histories after 20 builds, 489 after 25, and none after 35. README.md's nearest limit, for a row beside mostly wild results, says up to 15%.

      seq 160 | awk '{ print ($1 <= 100 ? 100 : $1 <= 140 ? 70 + $1 * $1 * 7 % 61 : 120) + $1 % 3 / 10 }' | try

- **If a test flips, and has one speed on both sides of a shift, the one build that's named is wrong about half the time.** From 100/130 to 100/160 ms, the range missed the cause in 481 of 1,000 histories. With stays of about 20 builds, 267 were over ten builds off. A machine change then loses its label: with one recorded at build 101, the case below blames build 102 alone, calls it new and exits with 4. NOTES.md warns of this only for starting or stopping flipping. A range could instead cover all the builds that fit both levels.

      seq 200 | awk '{ print ($1 % 4 == 1 || $1 % 4 == 2 ? 100 : $1 > 100 ? 160 : 130) + $1 % 3 / 10 }' | try

- **A lasting slowdown that arrives by way of long flips is missed.** 150 builds at 100 ms, 200 that change speed every 20, and 150 at 130 ms give no shift and exit 0, and the test is said to flip still. NOTES.md only promises shifts if each end outlasts all the flips. Try this when fixing bug 2.

      seq 500 | awk '{ print ($1 > 350 || ($1 > 150 && int(($1 - 151) / 20) % 2 == 0) ? 130 : 100) + $1 % 3 / 10 }' | try

- **A drift is missed for longer than README.md's "30 builds or so".** At 2% a build with 0.5% noise, no slowdown was listed in 100 of 100 histories of 40 builds, 81 of 60 builds, and 21 of 80 builds. By then the test is nearly five times as slow. Some are at least watched.
- **A known slowdown can become new again as builds are added.** I took the ranges that were reported ten builds after a shift as known, and added 90 builds, five at a time. For a slowdown of 4% with 1% noise, 9 of 300 histories later had a new slowdown outside those ranges. None did at 10%.
- **A column of patterns with a blank heading is ignored.** With the header `build,note,` the known row `21,b,mac/*` silences every test's slowdown at that build, and the run exits with 0.
- **If `--known` is given twice, only the last file counts**, with no warning.

### Tried, with no bug found

- Staircases, ramps after a long steady history, a slowdown that's reverted and lands again, steps of one to five standard deviations, a run of timeouts or crashes before a slowdown, noisy rows in succession, and shifts of one or both speeds of a test that flips. Apart from the above, the misses and false steps were of the kinds that README.md gives.
- Whole-millisecond steps from 1 to 2 ms up, a timer that ticks every 15.625 ms, and times written to three significant digits.
- 200 reports of 30 tests with overlapping ranges. Each group's range was just what its shifts share, no two groups could have been joined, and every link led to a page and an anchor that exist.
- Known files with short and long rows, stray quotes, repeated columns and bare CRs, and 13 odd patterns. An empty path, `-`, a folder in a file's place and the reverse.
- Long, Cyrillic and Japanese names, U+FFFE in a name, and a line break in a note. Both pages were well-formed XML, and I looked at them in a browser, which had no Japanese font.
- Single histories of 10,000 builds that were meant to be slow: half wild, long-tailed, drifting, wandering, sawtooth, seven speeds, and flips that keep changing. None took much over a second.
