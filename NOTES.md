# Notes

## Open questions
- Should stays be compared across a stretch of quick flips? Take stays of 12, 60, 12, 12, 10, 12, 11, 9, 12, 12, 500, 8, 100, 9, 10, 9, 100 and 11 builds, at 100 and 130 ms in turn. By rule 10, the 60 keeps the two of 100 from being long, so by rule 5 the last seven should flip. They're reported as steps, because `flips.join_chains` doesn't look at the stays of a level that already flips. Mending that would change answers, which the tidying wasn't allowed to do. Until it's mended, `stet test --for` may draw such a history, and fail the model in stays.tests.

## Terms
README.md explains the terms. Here a **clear streak** is eight or more measured builds in succession that are within a factor of two of one another, and well clear of the neighboring level on the same side. The code calls it a row. **Well clear** is five standard deviations from that level's speed, or more if its results wander.

## Rules that must always hold
1. A suspect range runs exactly from the build after the last measurement at the old level through the first at the new. A stray clears no build. Nor does a result at a speed that both levels share, when a test flips on both sides, so that range goes by the lost speed and the gained one.
2. One stray result never becomes a step, which means that no level rests on one. It may tip a doubtful step between other results.
3. A shift is labeled as a machine change if, and only if, one was recorded for that test within its suspect range.
4. The largest slowdowns come first, and no test is left out.
5. A test that flips between two speeds isn't blamed on a build for each flip.
6. Shifts are grouped only if one build could have caused them all, and every shift is in one group.
7. A clear, lasting slowdown is reported as one, despite gaps, occasional wild results, old reverts or an earlier noisy spell, and even if the test became noisier with it.
8. A clear streak is never just strays. It's a level, with a band as wide as its own scatter, though up to a quarter of it may stay strays if the rest agree closely.
9. A lone wild result may complete a clear streak, but is never counted in its level's speed or band, and the level of a streak of eight holds the other seven. A result is wild if it's at least 20% from the nearest of the whole streak's others, and at least five times as far as they're spread, both by ratio. It's a stray wherever it is in the streak, even if it lands on the next level, and the band is narrowed to keep it out, as for one 5 ms among results of 4 ms. There are two exceptions. The streak's last result is the next level's first if it lands there. And a result that's just where a test that flips would have its second speed is that speed, as 260 ms is among seven of 200, after flips between 100 and 130.
10. A long stay is a level of its own, and no part of any flipping. It's one of 100 or more measured builds that's at least five times as long as every finished stay of under 100 at either speed, as far as a level at some third speed. So a test whose every stay is 100 builds or more has a shift for each change. Only a history's last stay is unfinished. Strays count among a stay's builds, and so does a lone result at the other speed, unless the flips there average under eight builds. What's left flips only if it has seven stays of its own, and fewer are steps.
11. The summary lists a test as flipping exactly when the heading of its chart says that it flips, which is when its latest level does. That includes a watched test, and one with no result from `--since` on.
12. With `--known`, a slowdown is new exactly when it has no machine label, isn't known and hasn't recovered. Unless it fails, the program exits with 4 exactly when it lists one.
13. The summary and the pages agree on every mark, and no mark is lost or runs off a page.
14. `--known` changes no shift or group, nor their order.
15. With `--since BUILD`, no shift whose whole suspect range is before BUILD is listed or counted, or makes the program exit with 4. A range that reaches BUILD is kept whole, as is its group's, with any machine label or known row from its earlier part, and can give exit code 4.
16. No dot, step or band is drawn outside its chart. A dot or a ring goes by its center, so its rim may overlap the edge.

## Other rules

### Files and options
- Every whole number is taken to be a build, even if no test measured it. A build is written in digits alone, and a range has no spaces.
- NaN may have a sign, and be in any letter case. A negative time, `inf`, a blank note and a backward range are mistakes.
- In the machines file or the known file, a header that has `test` but no `tests`, in any letter case, is a mistake. Other columns are ignored.
- Of two runs in the middle, a build's median is the lower. Every run is drawn, but bands and strays go by the medians.
- Pages that are left over from a longer report are removed. The program refuses to run if an input is in a page's place.

### Levels and noise
- A change that's undone within about five builds is taken for strays. There's no least size for a shift, apart from what the noise hides.
- A level's speed is the geometric mean of the builds at it, but those that are over twice as noisy as its quietest count for less.
- Noise is judged at each build. It's at least 0.1%, and at least half of the timer's tick. The level that's made of a clear streak has at most 37.1%, even if it runs on into wilder results.
- Three evenly spaced times are a timer's jitter only if the test keeps moving among them. If they're one tick's multiples, two visits to the rarest can be enough, or one from twelve ticks up. Otherwise it has to change from one side of the middle one to the other at least six times, and once in eight builds.
- More scatter alone is neither a shift nor flipping, and the band widens where it starts. That includes a clear streak that goes on scattering on both sides of the old speed, unless its mean has moved too.
- Where a result could be either the last at the old level or a stray, it's taken as the last.
- Strays just beside a noisier level are at it if they fit its band and are well clear of the quiet one, even with a wild result in between.
- Two brief levels in succession stay two steps if at most one of their results is a stray, even if they make a clear streak with it.
- After a noisy spell, ten of twelve builds are enough for a level if they're as quiet as those before it, and their mean is well clear of those. The spell stays with the old level, and so clears its builds, unless its own results show that it had shifted. Any of its last results that land on the new speed are the first there.

### Flips
- A test flips if it changes between the same two speeds at least six times, with few results between them. Where its stays last a while, two of those changes may be a visit of only two to five builds, but a lone result doesn't count.
- A second speed with under one result in nine is strays, unless six come together. In a test that shifts, so is one with up to one in six, unless one level has clearly more of them than the others.
- Each speed has its own band. One with over 14% of noise is shown as strays, unless the test once stays there for eight builds.
- When both speeds shift by the same ratio, the test still flips without six more changes, if each new speed has one result in eight and no stay of over eight builds outlasts the old ones. Until it has been at both, it's said to stop flipping, and the shift's sign may be wrong.
- Two levels that flip share a speed if each has one inside the other's band. If both speeds are like that, only one whose mean hasn't clearly moved is shared. If that leaves both or neither, a result at either speed clears its build.
- Starting or stopping flipping is a shift. Its range ends at the first result at the new speed, or starts after the last at the lost one, so the cause may be a few builds outside it.
- Flips that lead from one steady speed to the other, where each is a long stay or lasts longer than all the flips, are two such shifts, which share the change.
- The size of a shift weighs the two speeds by how often the test is at each.

### The report
- A slowdown keeps its rank if it was later undone, or has a machine label. Tests with only speedups follow the slowdowns, largest first. Then come those that flip now, and then the rest. Ties go by name.
- New slowdowns tie if their ratios are within a millionth, so 100 to 150 ms ties with 4 to 6 ms. In a group, rounding may still break such a tie.
- The build that's in the most suspect ranges makes a group first, of slowdowns and speedups alike. A lone shift is a group too.
- The overview lists the twenty largest new slowdowns and eight shifts of each group, and the summary lists them all.
- Charts share one range of builds. Times are on a logarithmic scale that fits the bands that are shown, and a result that's far outside them is an arrow at the edge.
- Where one of two speeds shifts, the chart's lines change over somewhere in the shaded range, which says nothing about the cause.

### With `--known`
- A slowdown has the notes of every row that matches it, even if it has a machine label or has recovered.
- A recovery names the first shift that brings a slowdown within its limit. It allows five millionths for rounding, so coming back exactly to the limit counts.
- The pages shorten a slowdown's notes together, by cutting out their middle. Pointing at the mark shows them whole. Marks that don't fit go on a second line.
- A test is watched as "slow since" a build if its last two or more measured builds are strays that are slower than every speed of its latest level.
- It has "no result since" a build if it has missed the last ten or more, and never as many between its own results. So one that once missed 12 is watched when it has missed 13. Only builds on which some test has a result count.
- A watched test's heading gives the same remarks as the summary.

### With `--since BUILD`
- BUILD needn't have been measured, but it's a wrong option unless some test has a result at or after it. Every file is still checked whole, and a mistake in one is reported ahead of that.
- The totals, the groups and the order of the tests go by the shifts that remain.
- The charts start at BUILD, or at the earliest result if that's later, and show no earlier result, machine change or shading. A step from a level that's off the chart starts at its edge.
- A test with no result at a level from BUILD on has a chart with no band. Unless it flips, its heading says what it "was at".
- A watched test's remarks may name a build before BUILD, but it isn't called slow if all of its results are before BUILD.
