#!/bin/sh
# A conflict among many offices and parcels has to be reported in full, and then settled.
set -eu

# Thirty offices, of which ten collude, sell 2,000 parcels once honestly and then on both sides of a
# partition. The network loses messages throughout, and heals at the end.
{
  for n in $(seq 10); do printf 'office a%s 1\noffice b%s 1\ncolluder c%s 2\n' "$n" "$n" "$n"; done
  seq 2000 | sed 's/.*/parcel lot& ada/'
  seq 2000 | sed 's/.*/transfer lot& from ada to bo at a1/'
  echo 'loss 10'
  echo 'rounds 200'
  echo partition $(seq -f a%g 10) $(seq -f c%g 10) '|' $(seq -f b%g 10) $(seq -f c%g 10)
  seq 2000 | sed 's/.*/transfer lot& from bo to cy at a1/'
  seq 2000 | sed 's/.*/transfer lot& from bo to dev at b1/'
  printf 'rounds 200\nheal\nloss 0\nrounds 100\n'
} > scenario.txt

code=0
"$PROGRAM" scenario.txt > out || code=$?

expect_count() {
  count=$(grep -cE -- "$2" out || true)
  [ "$count" = "$1" ] || { echo "expected $1 lines like '$2', but got $count"; exit 1; }
}

[ "$code" = 1 ] || { echo "expected exit code 1, but got $code"; exit 1; }
expect_count 2 '^Final titles'
expect_count 2000 '^  lot[0-9]+ +cy$'
expect_count 2000 '^  lot[0-9]+ +dev$'
expect_count 1 '^CONFLICT'
expect_count 10 '^  c[0-9]+ \(weight 2\)'
expect_count 0 '^  [ab][0-9]+ \(weight'
expect_count 1 '^The accused hold 20 of the total weight of 40\.$'

# An inquiry then expels the ten, and a court awards half of the parcels.
{
  echo inquiry
  seq 1000 | sed 's/.*/award lot& to dev at a2/'
  echo 'rounds 2'
} >> scenario.txt

code=0
"$PROGRAM" scenario.txt > out || code=$?

[ "$code" = 1 ] || { echo "expected exit code 1 after the inquiry, but got $code"; exit 1; }
expect_count 1 '^Expelled: c1, .*, c10\. The total weight is now 20\.$'
expect_count 2000 '^Disputed: lot[0-9]+ \(cy, dev\)$'
expect_count 1 '^Final titles'
expect_count 1000 '^  lot[0-9]+ +dev$'
expect_count 1000 '^  lot[0-9]+ +\(disputed: cy, dev\)$'
expect_count 1 '^No office is accused\.$'
