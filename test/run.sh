#!/bin/sh
# Runs the built program, $PROGRAM, on the example. It starts in an empty folder.
set -eu
example=$(dirname "$0")/../example

report() {
  "$PROGRAM" --invoices "$example/invoices.csv" --payments "$example/payments.csv" \
    --credits "$example/credits.csv" --period "$1"
}

for period in 2026-Q1 2026-Q2; do
  report $period > out
  diff "$example/$period.txt" out
done

# A report that couldn't be written must not look like a success.
if [ -w /dev/full ]; then
  code=0
  report 2026 > /dev/full 2> err || code=$?
  [ $code = 3 ] || { echo "expected exit code 3, but got $code: $(cat err)"; exit 1; }
fi
