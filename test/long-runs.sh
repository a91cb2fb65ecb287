#!/bin/sh
# A run's time has to grow in step with its rounds. Each of these takes a few seconds, and would
# take minutes if a round did work for every round before it.
set -eu

failed=0

# play NAME EXIT_CODE PATTERN: plays standard input, and expects a line like the pattern.
play() {
  cat > scenario.txt
  timeout 30 "$PROGRAM" scenario.txt > out && code=0 || code=$?
  if [ "$code" != "$2" ] || ! grep -qE -- "$3" out; then
    echo "$1: expected exit code $2 and '$3', but the code was $code (124 is too slow)"
    failed=1
  fi
}

three='office a 1
office b 1
office c 1
parcel mill ada'

play 'no side has two-thirds' 0 'at a, b, c \(checkpoint 50001:' <<END
$three
partition a | b | c
rounds 50000
heal
rounds 2
END

play 'the heaviest side is one short of the whole' 0 'at a, b \(checkpoint 1:' <<END
quorum 1000/1000
office a 9223372036854775806
office b 1
rounds 2
partition a | b
rounds 50000
END

play 'sales pile up on a branch' 0 '^  mill  p40000$' <<END
$three
partition a | b c
transfer mill from ada to p0 at a
$(seq 40000 | awk '{ print "transfer mill from p" $1 - 1 " to p" $1 " at a\nrounds 1" }')
heal
rounds 2
END

play 'sales wait for one that is held back' 0 '^  mill  p40000$' <<END
$three
partition a | b c
transfer mill from ada to p0 at a
heal
$(seq 40000 | awk '{ print "transfer mill from p" $1 - 1 " to p" $1 " at a" }')
partition a | b c
rounds 50000
heal
rounds 2
END

play 'an office catches up, and loses messages' 0 'at a, b, c \(checkpoint 50101:' <<END
$three
partition a b | c
rounds 50000
heal
loss 90
rounds 100
loss 0
rounds 2
END

for loss in 50 90 100; do
  play "a loss of $loss" 0 'at a, b, c \(checkpoint 50001:' <<END
$three
loss $loss
rounds 50000
loss 0
rounds 2
END
done

play 'two histories stall side by side' 1 '^CONFLICT: 1:' <<END
office a 1
office b 1
colluder x 1
partition a x | b x
rounds 2
partition a b
rounds 50000
END

play 'the audit has many votes to search' 0 'at a \(checkpoint 399999:' <<END
office a 1
rounds 400000
END

play 'an inquiry settles two long histories' 1 '^Disputed: mill \(a20000, b20000\)$' <<END
office a 1
office b 1
colluder x 1
parcel mill a0
partition a x | b x
transfer mill from a0 to b0 at b
$(seq 20000 | awk '{
  print "transfer mill from a" $1 - 1 " to a" $1 " at a"
  print "transfer mill from b" $1 - 1 " to b" $1 " at b\nrounds 1"
}')
rounds 1
inquiry
heal
rounds 30000
END

exit $failed
