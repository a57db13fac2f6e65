#!/bin/sh
# Settles a sale with 100,000 fees, each to its own payee, and 100,000 bills of ten thousand years.
set -eu
. "$(dirname "$0")/helpers/large_sale.sh"

awk 'BEGIN {
  n = 100000
  print "\"day_count\": \"360\", \"fees\": ["
  for (i = 1; i <= n; i++) {
    printf "{\"label\": \"Fee\", \"payee\": \"Firm %d\", \"paid_by\": \"buyer\",", i
    printf "\"charge\": {\"flat\": 0.01}}%s\n", i < n ? "," : ""
  }
  print "], \"bills\": ["
  for (i = 1; i <= n; i++) {
    printf "{\"label\": \"Bill %d\", \"amount\": 2, \"paid_by\": {\"closing_to\": \"County\"},", i
    printf "\"period\": {\"first\": \"0000-01-01\", \"last\": \"9999-12-31\"}}%s\n", i < n ? "," : ""
  }
  print "]"
}' | settle_large_sale 5000-01-01

grep -q '^Buyer brings  *1,101,000.00$' out.txt
grep -q '^Seller receives  *900,000.00$' out.txt
test "$(grep -c '^Total  *1,101,000.00$' out.txt)" = 2
test "$(grep -c '^  Firm ' out.txt)" = 100000
test "$(grep -c '^  The closing pays this bill to County$' out.txt)" = 100000
grep -qF '"brings": 1101000.00' out.json
