12 tests, 6 slowdowns, 3 speedups, 6 groups

New slowdowns: 3
  +11.3%  linux/splay, build 4236, 259.9/317.4 to 290.0/351.4 ms, group 3
   +9.1%  linux/regexp-dna, builds 4104-4121, 117.9 to 128.6 ms, group 1
   +4.7%  linux/deltablue, build 4262, 9.600 to 10.05 ms, group 4

Group 1: build 4112
  +34.1%  linux/json-parse, builds 4111-4112, 41.99 to 56.32 ms, known: bug 1207
  +21.0%  linux/string-concat, build 4112, 3.204 to 3.876 ms, known: bug 1211, recovered in builds 4190-4191
   +9.1%  linux/regexp-dna, builds 4104-4121, 117.9 to 128.6 ms, new

Group 2: builds 4157-4163
  +16.1%  mac/raytrace, builds 4157-4164, 74.92 to 87.00 ms, machine change: Mac mini replaced
  -19.8%  mac/gc-churn, builds 4157-4163, 539.5 to 432.4 ms, machine change: Mac mini replaced

Group 3: build 4236
  +11.3%  linux/splay, build 4236, 259.9/317.4 to 290.0/351.4 ms, new

Group 4: build 4262
   +4.7%  linux/deltablue, build 4262, 9.600 to 10.05 ms, new

Group 5: builds 4190-4191
  -17.3%  linux/string-concat, builds 4190-4191, 3.876 to 3.204 ms

Group 6: build 4055
  -14.0%  linux/crypto-aes, build 4055, 31.02 to 26.67 ms

Tests that flip between two speeds:
  linux/splay, 290.0/351.4 ms
  linux/richards, 13.99/16.50 ms

Known rows that match no slowdown:
  build 4020, mac/*, bug 1180
