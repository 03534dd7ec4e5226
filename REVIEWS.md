# Reviews

## 2027-01-08, at 7803f0f

Three bugs. The first two hide a large, lasting slowdown from a daily run. Each input below is a list of one test's times, from build 1 on. To run one, pipe it into `try`:

    stet build
    echo build,note > tmp/none.csv
    try() {
      awk 'BEGIN { print "build,test,ms" } { print NR ",a," $1 }' > tmp/case.csv
      tmp/main tmp/case.csv tmp/case --known tmp/none.csv "$@"
    }

### Bug 1: a few timeouts turn a slowdown into a speedup

**Input.** 100 ms through build 20, and 150 ms through 60. Five lone builds time out, and record 60,000 ms.

    seq 60 | awk '{ print (/^(4|11|17|35|52)$/ ? 60000 : $1 <= 20 ? 100 : 150) }' | try

**Right answer.** A new slowdown of 50% at build 21, and exit 4, which is what it gives if those five are blank. SPEC.md expects occasional wild results, and rule 7 in NOTES.md says that a slowdown is found despite them. The timeouts go on after build 21, so nothing stopped there.

**What it did.** `0 slowdowns, 1 speedup`, `New slowdowns: 0` and exit 0:

     -42.5%  a, build 21, 100.0/60000 to 150.0 ms, stops flipping

The same times backward, which are a speedup, give a new slowdown of 74% and exit 4.

It needs no special placing. Each row here is from 1,000 drawn histories of 100 builds at 100 ms and 30 at 120 ms, with 0.5% noise:

| Wild results, at random throughout | No slowdown is listed | No shift of 19% to 21% is listed |
|-|-|-|
| 2% are 60,000 ms | 0 | 2 |
| 5% are 60,000 ms | 25 | 79 |
| 8% are 60,000 ms | 198 | 378 |
| 8% are 300 ms | 5 | 389 |

### Bug 2: a lasting slowdown is missed if it was reverted three times, long before

**Input.** 100 ms, except for 130 ms in builds 501-510, 1001-1010 and 1501-1510, and in all 500 builds from 2001 on.

    seq 2500 | awk '{ print ($1 > 2000 || ($1 > 500 && ($1 - 1) % 500 < 10) ? 130 : 100) }' | try --since 1900

**Right answer.** A new slowdown at build 2001, and exit 4 (rule 7), as it gives with only two reverts. There, 490 builds in a row at 100 ms are followed by 500 at 130 ms, and no earlier slow stay lasted over ten. Even if the six old changes count as flipping, NOTES.md makes stopping a shift.

**What it did.** `0 slowdowns, 0 speedups`, `New slowdowns: 0` and exit 0. The test is listed as flipping, at `100.0/130.0 ms`, and isn't watched. It's the same with a little noise, and without `--since`.

With a little noise, two reverts and a blip were enough: 130 ms in builds 301-310, 601-602, 901-910 and 1201-1500 gave no shift either.

### Bug 3: a shift is reported between identical results

**Input.** Builds 11 to 16 all take 0.960 ms.

    printf '%s\n' 1.791 1.803 1.209 1.165 1.182 1.207 1.743 1.786 1.870 1.440 0.960 0.960 0.960 0.960 0.960 0.960 4.605 4.559 7.127 7.888 7.268 7.302 7.204 7.141 7.137 6.980 | try

**Right answer.** No shift in builds 12 to 16, since nothing changed.

**What it did.** Beside the shifts at 11 and 17, it gives a third its own group, and counts it as a speedup:

     +0.00%  a, build 14, 0.9600 to 0.9600 ms

This is rare. It's cut down from the only such case in about 260,000 jumbled histories.

### For the owner to decide

I tried each of these. They follow from a written rule or a named limit, but could hurt a user.

- **A slowdown that was never fixed can be marked as recovered.** With 30 builds each at 100, 150, 180 and 120 ms, and the first slowdown known, fixing that one also clears the +20%. The run exits with 0, and the test is still 20% slower.
- **One that's gone can stay new.** A test at 100 ms flips to 150 ms on every second build from 51 to 100, then to 200 ms on every fourth up to 150, and is back at 100 ms for 100 builds. Its +22.9% at build 51 is still new, and gives exit 4. Recovery multiplies the shifts' sizes, as the ticket asked, but those of a test that flips don't multiply out to its real change.
- **A test with three speeds gets false steps far more often on a long history.** At random among 100, 120 and 140 ms, 10 of 200 did over 300 builds, and 125 of 200 over 10,000. README.md said 3% or 4%, and now gives both.
- **A slowdown in one of two runs isn't mentioned.** If each build is run twice, and one run is 50% slower from build 31 on, there's no shift, flip or remark, since the lower time counts.
- **A name with brackets doesn't match itself.** A known or machines row for `sort[1000]` misses that test, and labels `sort1`, whose slowdown then isn't new.
- **`--since` keeps a range that straddles BUILD**, which is the open question in NOTES.md. `--since 21` gives exit 4 for builds 19-23. And with `--since 90`, a known row for build 25 silences a slowdown in builds 20-100.
- **A test that flips may first show a slowdown as a speedup.** After flips between 100 and 150 ms, five builds at 110 ms are -10.2%.
- **Limits that were accepted before are unchanged.** Going from slow 20% of the time to 80% gives no shift. Nor does getting 2% slower on each of 30 builds, which is 78% in all and is headed "steady". One result at the old level on a machine change's own build loses the label. Six noisier builds at the end gave a false step in 13 of 200 histories.

### Tried, with no bug found

- About 260,000 jumbled histories, with gaps, flips, wild results and coarse timers, each with and without `--since`. None panicked, `--since` kept just the right shifts with the same sizes and marks, and no plain dot, step or band on its charts was outside them. I also looked at one page in a browser.
- Steps of one timer tick, histories of 6 to 17 builds, noise of 20%, and one stray in each of 6,000 steady histories, of which one got a step, of -0.84%.
- A byte-order mark, CR LF, every row twice, a file twice over, files cut short, the largest build, extreme times, wrong values of `--since`, and markup and control characters in names and notes.
- Input from a pipe, through a link, in a page's place and from the program's own summary. Links in a page's place, a full standard output, and four runs at once into one folder.
- 800 tests over 10,000 builds, 30,000 tests, 100,000 builds, and 1,000 steps in one test. None took over 4 seconds.
