# Notes

## Open questions
- SPEC.md gives no input format. The program reads CSV, with whole build numbers and times in milliseconds. Every number is taken to be a build, even if no test measured it.
- SPEC.md doesn't say how long "lasting" is. A level needs results from at least three builds, and a change that's undone within about five is taken for stray results.
- Should a slowdown that coincides with a machine change rank lower? It keeps its place, since the code may still be at fault.

## Rules that must always hold
1. A suspect range runs exactly from the build after the last measurement at the old level through the first at the new.
2. One stray result never becomes a step.
3. A shift is labeled as a machine change if, and only if, one was recorded for that test within its suspect range.
4. The largest slowdowns come first, and no test is left out.
5. A test that flips between two speeds isn't blamed on a build for each flip.
6. Shifts are grouped only if one build could have caused them all, and every shift is in one group.
7. A clear, lasting slowdown is found, despite gaps and wild results.
