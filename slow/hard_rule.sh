#!/bin/sh
# No search is quick for every rule, so the program has to give up on one that it can't settle.
# Run this in an empty folder, with the program's path in PROGRAM.
set -eu

# Prints a pattern for each of 24 strings, with a separator between them.
for_each_string() {
  awk -v pattern="$1" -v separator="$2" 'BEGIN {
    for (n = 0; n < 24; n++) {
      text = pattern
      gsub("#", n, text)
      printf "%s%s", n ? separator : "", text
    }
  }'
}

# With every string in range, each can be nearly 1 from the average, but the total is under 12.
average="($(for_each_string 'i#' ' + ')) / 24"
deviation=$(for_each_string "abs(i# - $average)" ' + ')
in_range=$(for_each_string '7.5 < i# < 8.5' ' and ')

# Writes a rule file with the given name, `when` condition and last line.
write_rules() {
  printf 'measurements %s\nmax gap 5m\nalarm uneven\n  when %s\n  %s\n' \
    "$(for_each_string 'i#' ', ')" "$2" "$3" > "$1"
}

expect_given_up() {
  code=0
  timeout 240 "$PROGRAM" check "$1" 2> "$1.err" || code=$?
  [ "$code" = 1 ] || { echo "$1: expected exit code 1, but got $code"; exit 1; }
  grep -q "^$1:$2: alarm .uneven. is too complicated to check" "$1.err" || { cat "$1.err"; exit 1; }
}

# The check asks three questions. Giving up on any of them mustn't pass for a good answer.
write_rules overlap "$deviation > 14" "clear when $in_range"
write_rules never_true "$deviation > 14 and $in_range" ''
write_rules always_true "$deviation <= 14 or not ($in_range)" ''
expect_given_up overlap 5:14 & first=$!
expect_given_up never_true 4:8 & second=$!
expect_given_up always_true 4:8 & third=$!
failed=0
for job in $first $second $third; do wait "$job" || failed=1; done
[ "$failed" = 0 ]

# The message's advice works.
write_rules advised "$deviation > 14" "clear when $in_range and $deviation < 12"
"$PROGRAM" check advised | grep -q 'no problems'
