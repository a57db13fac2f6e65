#!/bin/sh
# Settles a sale with 30,000 net-funded lenders, who each give a rebate as an agent and are owed a
# payoff, and as many loans from the seller.
set -eu
. "$(dirname "$0")/helpers/large_sale.sh"

awk 'BEGIN {
  n = 30000
  print "\"loans\": ["
  for (i = 1; i <= n; i++) {
    terms = "\"payee\": \"Bank " i "\", \"charge\": {\"flat\": 2}, \"paid_by\": \"buyer\"}"
    printf "{\"lender\": \"SAM\", \"amount\": 5},"
    printf "{\"lender\": \"Bank %d\", \"amount\": 10, \"net_funded\": true, \"fees\": [", i
    printf "{\"label\": \"Points\", %s,", terms
    printf "{\"label\": \"Broker\", \"kind\": \"commission\", %s]}%s\n", terms, i < n ? "," : ""
  }
  print "], \"payoffs\": ["
  for (i = 1; i <= n; i++) {
    printf "{\"payee\": \"Bank %d\", \"balance\": 20}%s\n", i, i < n ? "," : ""
  }
  print "], \"credits\": ["
  for (i = 1; i <= n; i++) {
    printf "{\"label\": \"Rebate\", \"from\": {\"agent\": \"Bank %d\"},", i
    printf "\"amount\": {\"flat\": 1}, \"covers\": [\"loan\"]}%s\n", i < n ? "," : ""
  }
  print "]"
}' | settle_large_sale 2027-06-15

grep -q '^Buyer brings  *640,000.00$' out.txt
grep -q '^Seller receives  *250,000.00$' out.txt
test "$(grep -c ' 7.00  Loan from Bank [0-9]*; Less Points; Less Broker; Rebate$' out.txt)" = 30000
test "$(grep -c ' 20.00  Payoff to Bank [0-9]*$' out.txt)" = 30000
test "$(grep -c '^Total  *850,000.00$' out.txt)" = 2
grep -qF '"brings": 640000.00' out.json
