#!/bin/sh
# Settles a sale with 30,000 lenders and 30,000 agents, who each give a credit, as many credits from
# the seller, and as many fees that were paid before the closing.
set -eu
. "$(dirname "$0")/helpers/large_sale.sh"

awk 'BEGIN {
  n = 30000
  print "\"loans\": ["
  for (i = 1; i <= n; i++) {
    printf "{\"lender\": \"Bank %d\", \"amount\": 10, \"fees\": [{\"label\": \"Appraisal\",", i
    printf "\"payee\": \"Valley\", \"kind\": \"loan\", \"charge\": {\"flat\": 2.5},"
    printf "\"paid_by\": \"buyer\", \"paid_before\": \"buyer\"}]}%s\n", i < n ? "," : ""
  }
  print "], \"fees\": ["
  for (i = 1; i <= n; i++) {
    printf "{\"label\": \"Commission\", \"payee\": \"Agent %d\", \"kind\": \"commission\",", i
    printf "\"charge\": {\"flat\": 1}, \"paid_by\": \"seller\"}%s\n", i < n ? "," : ""
  }
  print "], \"credits\": ["
  terms = "{\"label\": \"Gift\", \"amount\": {\"flat\": 1}, \"covers\": [\"loan\"], \"from\":"
  for (i = 1; i <= n; i++) {
    printf "%s {\"agent\": \"Agent %d\"}}, %s \"seller\"},", terms, i, terms
    printf "%s {\"lender\": \"Bank %d\"}}%s\n", terms, i, i < n ? "," : ""
  }
  print "]"
}' | settle_large_sale 2027-06-15

# The costs run out halfway through the agents.
grep -q '^Buyer brings  *625,000.00$' out.txt
grep -q '^Seller receives  *940,000.00$' out.txt
test "$(grep -c '^Total  *955,000.00$' out.txt)" = 2
test "$(grep -c '^  Agent ' out.txt)" = 15000
test "$(grep -c 'Paid by the buyer to Valley$' out.txt)" = 30000
test "$(grep -cF '"limited_by": "costs"' out.json)" = 15000
