#!/bin/sh
# Counts the instructions that a tick runs, which unlike its time is the same on every run. The
# claims limit the blocks and words that a tick checks, and this catches work of any other kind.
# It does the same for copies and the questions about a range, to catch one that looks at every word,
# and for reads, peeks and writes, to catch one that isn't inlined in its caller's loop.
#
# The limits leave some room above what the code for AVX2 takes, which is what valgrind runs.
set -e
if ! command -v valgrind > /dev/null || ! grep -qw avx2 /proc/cpuinfo; then
  echo "Counting a tick's instructions needs valgrind and AVX2." > "${SKIP_FILE:-/dev/stderr}"
  exit 0
fi

stet build tests/tick_work.stet -o tmp/tick_work
stet build tests/question_work.stet -o tmp/question_work
stet build tests/copy_work.stet -o tmp/copy_work
stet build tests/access_work.stet -o tmp/access_work

# Prints the instructions in a run of a program with four arguments. The last is how many ticks,
# questions, copies or rounds it makes. That's padded, so that reading it always costs the same.
count() {
  valgrind --tool=callgrind --callgrind-out-file=tmp/work.out --quiet \
    "$1" "$2" "$3" "$4" "$(printf %06d "$5")" || exit 1
  sed -n 's/^summary: //p' tmp/work.out
}

# Checks the average of the ticks from one number up to another, against a limit.
check() {
  limit=$3
  before=$(count tmp/tick_work "$size" "$words_per_tick" "$flips" "$1")
  after=$(count tmp/tick_work "$size" "$words_per_tick" "$flips" "$2")
  each=$(((after - before) / ($2 - $1)))
  echo "$size words, $words_per_tick a tick, $flips flips in each, ticks $1..$2: $each of $limit"
  [ "$each" -gt 0 ] && [ "$each" -le "$limit" ]
}

while read -r flips words_per_tick first_limit later_limit; do
  for size in 6400 256000; do
    pass=$((size / words_per_tick))
    check 0 50 "$first_limit"
    check $((pass - 1)) "$pass" "$first_limit"

    # By the second pass, every word with two flips is waiting already, which is less work.
    if [ "$flips" -eq 2 ]; then check "$pass" $((pass + 50)) "$later_limit"; fi
  done
done <<'END'
0 1 165
0 8 120
0 64 720
1 1 360
1 8 1100
1 64 7800
2 1 360 320
2 8 1000 740
2 64 7000 5000
END

# These are the longest search, the longest count, and a long range in which nothing waits.
while read -r last_waiting start end limit; do
  before=$(count tmp/question_work "$last_waiting" "$start" "$end" 0)
  after=$(count tmp/question_work "$last_waiting" "$start" "$end" 100)
  each=$(((after - before) / 100))
  echo "both questions about $start..$end, with 0 and $last_waiting waiting: $each of $limit"
  [ "$each" -gt 0 ] && [ "$each" -le "$limit" ] || exit 1
done <<'END'
983039 1 1000000 3800
983039 65535 983039 2600
999999 1 999999 3000
END

# A copy's limit goes by its length, and is the same for a small memory and a large one.
while read -r length to limit; do
  for size in 6400 1000000; do
    before=$(count tmp/copy_work "$size" "$length" "$to" 0)
    after=$(count tmp/copy_work "$size" "$length" "$to" 100)
    each=$(((after - before) / 100))
    echo "$size words, copying 0..$length to $to: $each of $limit"
    [ "$each" -gt 0 ] && [ "$each" -le "$limit" ] || exit 1
  done
done <<'END'
10 3000 1100
1000 0 100000
1000 1 100000
END

# As calls that aren't inlined, these three take over twice their limit.
limit=58
before=$(count tmp/access_work 16 1 2 0)
after=$(count tmp/access_work 16 1 2 100)
each=$(((after - before) / 200))
echo "a read, a write and a peek: $each of $limit"
[ "$each" -gt 0 ] && [ "$each" -le "$limit" ]
