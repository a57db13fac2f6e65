#!/bin/sh
# Settles a sale with 50,000 net-funded loans, of which half are one lender's.
set -eu
. "$(dirname "$0")/helpers/large_sale.sh"

awk 'BEGIN {
  n = 50000
  print "\"loans\": ["
  for (i = 1; i <= n; i++) {
    lender = i % 2 ? "Bank " i : "Big Bank"
    printf "{\"lender\": \"%s\", \"amount\": 10, \"net_funded\": true, \"fees\": [", lender
    printf "{\"label\": \"Points %d\", \"payee\": \"%s\", \"charge\": {\"flat\": 2},", i, lender
    printf "\"paid_by\": {\"seller_percent\": 50}}]}%s\n", i < n ? "," : ""
  }
  print "]"
}' | settle_large_sale 2027-06-15

grep -q '^Buyer brings  *550,000.00$' out.txt
grep -q '^Seller receives  *950,000.00$' out.txt
grep -q '^  Big Bank  *200,000.00  Loan from Big Bank; Less Points 2; Less Points 4;' out.txt
test "$(grep -c '^  Bank [0-9]*  *8.00  Loan from Bank [0-9]*; Less Points [0-9]*$' out.txt)" = 25000
test "$(grep -c '^Total  *950,000.00$' out.txt)" = 2
test "$(grep -o '"Less Points ' out.json | wc -l)" -eq 50000
