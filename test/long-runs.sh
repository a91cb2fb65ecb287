#!/bin/sh
# A run's time has to grow in step with its rounds. Each of these takes a second or two, and would
# take minutes if a round did work for every round before it.
set -eu

failed=0

# Plays the lines on standard input, and expects the report to have a line like the pattern.
play() {
  cat > scenario.txt
  timeout 30 "$PROGRAM" scenario.txt > out && code=0 || code=$?
  if [ "$code" != "$2" ] || ! grep -qE -- "$3" out; then
    echo "$1: expected exit code $2 and '$3', but the code was $code (124 is too slow)"
    failed=1
  fi
}

three='office a 1
office b 1
office c 1
parcel mill ada'

play 'no side has two-thirds' 0 'at a, b, c \(checkpoint 50001:' <<END
$three
partition a | b | c
rounds 50000
heal
rounds 2
END

exit $failed
