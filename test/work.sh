#!/bin/sh
# Limits the instructions that each kind of call runs, which unlike its time are the same on every
# run. The limits leave some room above what the code for AVX2 takes, which is what valgrind runs.
set -e
if ! command -v valgrind > /dev/null || ! grep -qw avx2 /proc/cpuinfo; then
  echo "Counting instructions needs valgrind and AVX2." > "${SKIP_FILE:-/dev/stderr}"
  exit 0
fi

mkdir -p tmp/work
for program in ticks questions copies accesses; do
  stet build "tests/work/$program.stet" -o "tmp/work/$program"
done

# count REPEATS PROGRAM ARGUMENTS...
# Prints the instructions in one run. REPEATS is padded, so that reading it always costs the same.
count() (
  repeats=$1 program=$2
  shift 2
  valgrind --tool=callgrind --callgrind-out-file=tmp/work/counts --quiet \
    "tmp/work/$program" "$@" "$(printf %06d "$repeats")" || exit 1
  sed -n 's/^summary: //p' tmp/work/counts
)

# check LIMIT FIRST END PROGRAM ARGUMENTS...
# Fails unless the program's repeats from FIRST up to END average at most LIMIT instructions.
check() (
  limit=$1 first=$2 end=$3
  shift 3
  before=$(count "$first" "$@")
  after=$(count "$end" "$@")
  each=$(((after - before) / (end - first)))
  echo "$*, repeats $first..$end: $each of $limit"
  [ "$each" -gt 0 ] && [ "$each" -le "$limit" ]
)

# Prints a table without its line of headings.
rows() { tail -n +2; }

# The claims limit the blocks and words that a tick checks, and this catches work of any other kind.
# By the second pass, every word with two flips is waiting already, which is less work.
rows <<'END' |
flips  words_per_tick  limit  second_pass_limit
0      1               165
0      8               120
0      64              720
1      1               360
1      8               1100
1      64              7800
2      1               360    320
2      8               1000   740
2      64              7000   5000
END
while read -r flips words_per_tick limit second_pass_limit; do
  for size in 6400 256000; do
    pass=$((size / words_per_tick))
    check "$limit" 0 50 ticks "$size" "$words_per_tick" "$flips"
    check "$limit" $((pass - 1)) "$pass" ticks "$size" "$words_per_tick" "$flips"
    if [ -n "$second_pass_limit" ]; then
      check "$second_pass_limit" "$pass" $((pass + 50)) ticks "$size" "$words_per_tick" "$flips"
    fi
  done
done

# This catches a question that looks at every word. The rows are the longest search, the longest
# count, and a long range in which nothing waits.
rows <<'END' |
last_waiting  start  end      limit
983039        1      1000000  3800
983039        65535  983039   2600
999999        1      999999   3000
END
while read -r last_waiting start end limit; do
  check "$limit" 0 100 questions "$last_waiting" "$start" "$end"
done

# A copy's limit goes by its length, and is the same for a small memory and a large one.
rows <<'END' |
length  to    limit
10      3000  1100
1000    0     100000
1000    1     100000
END
while read -r length to limit; do
  for size in 6400 1000000; do
    check "$limit" 0 100 copies "$size" "$length" "$to"
  done
done

# A read, a write and a peek take over twice this limit if they aren't inlined in the caller's loop.
check 58 0 200 accesses 16 1 2
