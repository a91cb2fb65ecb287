#!/bin/sh
# A run whose report or trace can't be written has to say so, and exit with 101.
set -eu

[ -w /dev/full ] || { echo 'this machine has no /dev/full' > "$SKIP_FILE"; exit 0; }

printf 'office a 1\noffice b 1\ncolluder x 1\nrounds 2\n' > calm.txt
{ cat calm.txt; printf 'partition a x | b x\nrounds 2\n'; } > conflict.txt
{ cat conflict.txt; echo inquiry; } > inquiry.txt
{ cat conflict.txt; echo 'rounds 5000'; } > long.txt  # Its trace is longer than any buffer.

failed=0
for scenario in calm.txt conflict.txt inquiry.txt long.txt; do
  for flags in '' --trace; do
    "$PROGRAM" $flags "$scenario" > /dev/full 2> err && code=0 || code=$?
    said=$(cat err)
    if [ "$code" != 101 ] || [ "$said" != "The program couldn't write its standard output." ]; then
      echo "$scenario $flags: expected exit code 101 and a warning, but got $code and '$said'"
      failed=1
    fi
  done
done

exit $failed
