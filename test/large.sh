#!/bin/sh
# Settles a sale with 100,000 fees, each to its own payee, and 100,000 bills of ten thousand years.
set -eu

awk 'BEGIN {
  n = 100000
  print "{\"property\": \"1 Elm St\", \"buyer\": \"Bo\", \"seller\": \"Sam\","
  print "\"closing_date\": \"5000-01-01\", \"day_count\": \"360\", \"price\": 1000000, \"fees\": ["
  for (i = 1; i <= n; i++) {
    printf "{\"label\": \"Fee\", \"payee\": \"Firm %d\", \"paid_by\": \"buyer\",", i
    printf "\"charge\": {\"flat\": 0.01}}%s\n", i < n ? "," : ""
  }
  print "], \"bills\": ["
  for (i = 1; i <= n; i++) {
    printf "{\"label\": \"Bill %d\", \"amount\": 2, \"paid_by\": {\"closing_to\": \"County\"},", i
    printf "\"period\": {\"first\": \"0000-01-01\", \"last\": \"9999-12-31\"}}%s\n", i < n ? "," : ""
  }
  print "]}"
}' > sale.json

"$PROGRAM" sale.json > out
grep -q '^Buyer brings  *1,101,000.00$' out
grep -q '^Seller receives  *900,000.00$' out
test "$(grep -c '^Total  *1,101,000.00$' out)" = 2
test "$(grep -c '^  Firm ' out)" = 100000
test "$(grep -c '^  The closing pays this bill to County$' out)" = 100000

"$PROGRAM" --json sale.json > out
grep -qF '"brings": 1101000.00' out
