# Prints made-up results for a scripting engine's benchmarks, with known shifts planted in them.
# For a larger sample, pass -v tests=500 -v builds=2000.

# This generator gives the same numbers in every awk.
function uniform() { seed = seed * 48271 % 2147483647; return seed / 2147483647 }
function normal() { return sqrt(-2 * log(uniform())) * cos(6.283185307 * uniform()) }

BEGIN {
  if (!tests) tests = 12
  if (builds < 300) builds = 300
  seed = 2027
  kinds = split("json-parse regexp-dna splay raytrace deltablue crypto-aes gc-churn richards " \
    "string-concat wasm-compile array-sort date-format", names)
  split("42 118 260 75 9.6 31 540 14 3.2 880 56 21", speeds)
  split("1.2 1.5 1.4 2.5 1 0.8 3 1.6 1.2 1.1 2 1.3", noises)

  print "build,test,ms"
  for (at = 0; at < builds; at++) {
    build = 4000 + at
    for (test = 0; test < tests; test++) {
      kind = test % kinds + 1
      name = names[kind]
      ms = speeds[kind]
      noise = noises[kind]

      # One commit slows three tests, and its fix mends only one.
      if (name == "json-parse" && build >= 4112) ms *= 1.34
      if (name == "string-concat" && build >= 4112 && build < 4190) ms *= 1.21
      if (name == "regexp-dna" && build >= 4112) ms *= 1.09

      # Two tests flip between speeds, and one of them also slows down.
      if (name == "splay" && uniform() < 0.4) ms *= 1.22
      if (name == "splay" && build >= 4236) ms *= 1.11
      if (name == "richards" && uniform() < 0.5) ms *= 1.18

      # The Mac is replaced at build 4160, as machines.csv records.
      is_mac = name == "raytrace" || name == "gc-churn"
      if (is_mac && build >= 4160) { ms *= name == "raytrace" ? 1.16 : 0.8; noise /= 2.5 }

      if (name == "crypto-aes" && build >= 4055) ms *= 0.86
      if (name == "deltablue" && build >= 4262) ms *= 1.045

      # There are outages, lost runs and wild results.
      if (name == "regexp-dna" && build >= 4104 && build < 4121) continue
      if (is_mac && build >= 4157 && build < 4163) continue
      if (uniform() < 0.08) continue
      if (uniform() < 0.015) ms *= 1.1 + uniform()

      copy = test < kinds ? "" : "-" int(test / kinds)
      printf "%d,%s/%s%s,%.3f\n", build, is_mac ? "mac" : "linux", name, copy, ms * exp(normal() * noise / 100)
    }
  }
}
