12 tests, 2 slowdowns, 0 speedups, 2 groups, since build 4200

Group 1: build 4236
  +11.3%  linux/splay, build 4236, 259.9/317.4 to 290.0/351.4 ms

Group 2: build 4262
   +4.7%  linux/deltablue, build 4262, 9.600 to 10.05 ms

Tests that flip between two speeds:
  linux/splay, 290.0/351.4 ms
  linux/richards, 13.99/16.50 ms
