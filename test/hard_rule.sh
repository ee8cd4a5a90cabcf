#!/bin/sh
# No search is quick for every rule, so the built program has to give up on one that it can't settle.
set -eu

# Prints a pattern for each of 24 strings, with a separator between them.
for_each_string() {
  awk -v pattern="$1" -v separator="$2" 'BEGIN {
    for (n = 0; n < 24; n++) {
      text = pattern
      gsub("#", n, text)
      printf "%s%s", n ? separator : "", text
    }
  }'
}

# With every string in range, each can be nearly 1 from the average, but the total is under 12.
average="($(for_each_string 'i#' ' + ')) / 24"
deviation=$(for_each_string "abs(i# - $average)" ' + ')
cat > rules <<END
measurements $(for_each_string 'i#' ', ')
max gap 5m
alarm uneven
  when $deviation > 14
  clear when $(for_each_string '7.5 < i# < 8.5' ' and ')
END

code=0
timeout 240 "$PROGRAM" check rules 2> err || code=$?
[ "$code" = 1 ] || { echo "expected exit code 1, but got $code"; exit 1; }
grep -q '^rules:5:14: alarm `uneven` is too complicated to check' err || { cat err; exit 1; }

# The message's advice works.
echo "    and $deviation < 12" >> rules
"$PROGRAM" check rules | grep -q 'no problems'
