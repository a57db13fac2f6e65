#!/bin/sh
# Settles a sale with 50,000 net-funded loans, of which half are one lender's.
set -eu

awk 'BEGIN {
  n = 50000
  print "{\"property\": \"1 Elm St\", \"buyer\": \"Bo\", \"seller\": \"Sam\","
  print "\"closing_date\": \"2027-06-15\", \"price\": 1000000, \"loans\": ["
  for (i = 1; i <= n; i++) {
    lender = i % 2 ? "Bank " i : "Big Bank"
    printf "{\"lender\": \"%s\", \"amount\": 10, \"net_funded\": true, \"fees\": [", lender
    printf "{\"label\": \"Points %d\", \"payee\": \"%s\", \"charge\": {\"flat\": 2},", i, lender
    printf "\"paid_by\": {\"seller_percent\": 50}}]}%s\n", i < n ? "," : ""
  }
  print "]}"
}' > sale.json

"$PROGRAM" sale.json > out
grep -q '^Buyer brings  *550,000.00$' out
grep -q '^Seller receives  *950,000.00$' out
grep -q '^  Big Bank  *200,000.00  Loan from Big Bank; Less Points 2; Less Points 4;' out
test "$(grep -c '^  Bank [0-9]*  *8.00  Loan from Bank [0-9]*; Less Points [0-9]*$' out)" = 25000
test "$(grep -c '^Total  *950,000.00$' out)" = 2

"$PROGRAM" --json sale.json > out
test "$(grep -o '"Less Points ' out | wc -l)" -eq 50000
