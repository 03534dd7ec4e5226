# Notes

## Rules that must always hold
1. A suspect range runs exactly from the build after the last measurement at the old level through the first at the new. When a test flips on both sides of a shift, a result at a speed that both levels share clears no build. The range then runs from the build after the last result at the lost speed through the first at the gained one.
2. One stray result never becomes a step, which means that no level rests on one. It may tip a doubtful step between other results.
3. A shift is labeled as a machine change if, and only if, one was recorded for that test within its suspect range.
4. The largest slowdowns come first, and no test is left out.
5. A test that flips between two speeds isn't blamed on a build for each flip.
6. Shifts are grouped only if one build could have caused them all, and every shift is in one group.
7. A clear, lasting slowdown is reported as one, despite gaps, occasional wild results, old reverts or an earlier noisy spell, and even if the test became noisier with it.
8. Eight or more measured builds in a row that are well clear of the neighboring level's band, on the same side and within a factor of two of one another, are never just strays. They're a level, with a band as wide as their own scatter. A wild result may complete the eight.
9. A lone wild result in a clear row is never counted in its level's speed or band. It's one that's at least 20% from the nearest of the others, and at least five times as far from it as they're spread, both by ratio. It's a stray wherever it is in the row, and the level of a row of eight holds the other seven. A result that's just where a test that flips would have its second speed is that speed, and isn't wild: after flips between 100 and 130 ms, seven results of 200 and one of 260 are both speeds doubling.
10. The summary lists a test as flipping exactly when the heading of its chart says that it flips, which is when its latest level does.
11. With `--known`, a slowdown is new exactly when it has no machine label, isn't known and hasn't recovered.
12. A run that doesn't fail exits with 4 exactly when it lists a new slowdown.
13. The summary and the pages agree on every mark, and no mark is lost or runs off a page.
14. `--known` changes no shift or group, nor their order.
15. With `--since BUILD`, no shift that happened before BUILD is listed or counted, or makes the run exit with 4. That's one whose whole suspect range is before BUILD. A range that reaches BUILD is kept whole, and can give exit code 4.
16. No dot, step or band is drawn outside its chart.
17. A stay of 100 or more measured builds at one of two speeds is a level of its own, and no part of any flipping, if it's at least five times as long as every finished stay of under 100 at either. What's left flips only if it qualifies by itself. So a test whose every stay is 100 builds or more has a shift for each change.

## Other rules
- Every whole number is taken to be a build, even if no test measured it.
- A level needs results from at least three builds, and a change that's undone within about five is taken for stray results.
- "Well clear" of a band is five standard deviations from its speed, or more if the results beside the row wander.
- A level's speed is the geometric mean of the builds at it, but those that are over twice as noisy as its quietest count for less.
- A row that goes on scattering on both sides of the old speed is only scatter, unless its mean has moved too.
- Up to a quarter of a clear row may stay strays, if the rest agree closely. More than that are taken as its scatter.
- Rule 9 goes by the whole row, however long. If the timer's tick or the noise beside the row would put its wild result in the band, the band is narrowed. So one 5 ms in a clear row of 4 ms is a stray.
- A row's wild result is a stray even if it lands on the next level, unless it's the row's last. Then it's that level's first.
- More scatter alone is neither a shift nor flipping. The band widens where it starts.
- After a noisy spell, ten of twelve builds are enough for a level if they're as quiet as those before it, and their mean is well clear of those builds' band. The spell stays with the old level, and so clears its builds, unless its own results show that it had shifted.
- Two brief levels in a row stay two steps if at most one of their results is a stray, even if they make a clear row with it.
- A build that was run several times counts once, by its median, which is the lower of two in the middle. Every run is drawn, but the band describes the medians.
- Shifts are sized and ranked by ratio. There's no least size, apart from what the noise hides.
- Tests with only speedups follow the slowdowns, largest first. Then come those that flip, and then the rest. Ties go by name.
- A slowdown keeps its rank if it was later undone, or coincides with a machine change.
- A stray is at neither level, so it clears no build. Where a result could be either the last at the old level or a stray, it's taken as the last.
- Strays just beside a noisier level are at it if they fit its band and are well clear of the quiet one's, even with a wild result in between.
- A slow drift is shown as a series of small steps. One that fills a short history, of 30 builds or so, is taken for noise around one level.
- Noise is taken to be at least 0.1%, at least half of the timer's tick, and at most a factor of two. The level that's made of a row has at most 37.1%, even if it runs on into wilder results.
- Three evenly spaced times that aren't one tick's multiples are a timer's jitter only if the test changes from one side of the middle one to the other at least six times, and once in eight builds.
- A test flips if it changes between the same two speeds at least six times, with few results between them, and neither is rare enough to be strays. Where its stays are long, two of those changes may be a visit of only two to five builds, but a lone result doesn't count.
- When both speeds shift by the same ratio, the test still flips without six more changes, if each new speed has one result in eight and no stay of over eight builds outlasts the old ones. Until it has been at both, it's said to stop flipping, and the shift's sign may be wrong.
- Each speed of a test that flips has its own band. One with over 14% of noise is shown as strays, unless the test once stays there for eight builds.
- Two levels that flip share a speed if each has one inside the other's band. If both speeds are like that, only one whose mean hasn't clearly moved is shared. If that leaves both or neither, any result clears its build.
- Where one of two speeds shifts, the chart's lines change over somewhere in the shaded range, which says nothing about the cause.
- Being at one of the same two speeds more often isn't a shift.
- Starting or stopping flipping is a shift. Its range ends at the first result at the new speed, or starts after the last at the lost one, so the cause may be a few builds outside it.
- Flips that lead from one steady speed to the other, where each is a long stay (rule 17) or lasts longer than all the flips, are two shifts: starting to flip, and stopping. They share the change between them.
- What's left by rule 17 qualifies with seven stays, since the changes into and out of a long stay don't count. Fewer are steps.
- Rule 17 compares a stay with those around it, as far as a level at some third speed. Only a history's last stay is unfinished. The strays inside a stay count as its builds, and so does a lone result at the other speed, unless the flips there average under eight builds.
- The size of a shift in a test that flips weighs its two speeds by how often it's at each.
- The build that's in the most suspect ranges makes a group first, of slowdowns and speedups alike. A lone shift is a group too.
- The overview lists eight shifts of each group, and the summary lists them all.
- Charts share one range of builds. Times are on a logarithmic scale that fits the bands, and a result that's far outside them is an arrow at the edge. A dot or a ring is placed by its center, so its rim may overlap the edge.
- A slowdown's recovery allows five millionths for rounding, so that one which comes back exactly to its limit has recovered.
- New slowdowns tie if their ratios are within a millionth, so 100 to 150 ms ties with 4 to 6 ms. In a group, rounding may still break such a tie.
- A known row matches a slowdown even if that has a machine label or has recovered. A range in the file has no spaces in it.
- A build that was run several times is a slow stray if its median is. A result between the two speeds of a test that flips isn't slow.
- For a test with no recent result, "never as many in a row" means the number of builds that it has missed now. So one that once missed 12 is watched when it has missed 13.
- A watched test that flips is still said to flip, in the summary and in its heading.
- The pages shorten a slowdown's notes together, by cutting out their middle. Pointing at the mark shows them whole. Marks that don't fit beside the rest of a row or a flag go on a second line.
- With `--since`, a suspect range that starts before BUILD is given whole (rule 1), and so is its group's. A machine change or a known row in the earlier part still labels the shift (rules 3 and 11). Only the part from BUILD on is shaded, and a step from a level that's off the chart starts at the chart's edge.
- A test with no result at a level from BUILD on is still counted and has a chart (rule 4), with no band. Its heading says what it "was at", or that it flips if its latest level does (rule 10).
- A test that stopped flipping before BUILD is ranked with the steady ones.
- A watched test's remarks may name a build before BUILD, but it isn't called slow if all of its results are before BUILD.
- A known row that reaches BUILD, and matches only a slowdown from before it, isn't listed as matching no slowdown.
- BUILD is written in digits alone, as in the files. If it's past the last result and a file has a mistake too, the mistake is what's reported.
