#!/bin/sh
# When offices don't hear each other, they propose many rival checkpoints that each have all the
# transfers. That mustn't multiply the memory that a run takes.
set -eu

/usr/bin/time -f %M -o peak true || { echo 'this machine has no GNU time' > "$SKIP_FILE"; exit 0; }

failed=0

# peak_mb OFFICES PARCELS BEFORE AFTER: sells each parcel once at the first office, between those
# steps, and prints the most memory that the run held. A ; separates steps.
peak_mb() {
  {
    seq -f 'office h%g 1' 0 $(($1 - 1))
    seq -f 'parcel p%g ada' "$2"
    echo "$3"
    seq -f 'transfer p%g from ada to bo at h0' "$2"
    echo "$4"
  } | tr ';' '\n' > scenario.txt
  /usr/bin/time -f %M -o peak "$PROGRAM" scenario.txt > out
  echo $(($(cat peak) / 1024))
}

# expect_within MB OFFICES PARCELS BEFORE AFTER
expect_within() {
  used=$(peak_mb "$2" "$3" "$4" "$5")
  [ "$used" -le "$1" ] || { echo "$2 offices, $4; $5: took $used MB, and not $1"; failed=1; }
}

expect_within 2000 100 10000 'loss 90' 'rounds 20'
[ "$(cksum < out)" = '3455711156 679478' ] || { echo 'the report has changed'; failed=1; }

# However the rivals come about, and whoever reads them, they take at most four times a calm run.
limit=$(($(peak_mb 40 3000 'loss 0' 'rounds 10') * 4))
for loss in 50 70 90 99 100; do
  expect_within $limit 40 3000 "loss $loss" 'rounds 10; inquiry; loss 0; rounds 2'
  expect_within $limit 40 3000 'loss 0' "loss $loss; rounds 10; inquiry; loss 0; rounds 2"
done

apart="partition $(seq -s ' | ' -f h%g 0 39)"
expect_within $limit 40 3000 'loss 0' "$apart; rounds 10; heal; rounds 2; inquiry"

exit $failed
