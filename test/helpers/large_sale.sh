# What the scripts that try a large sale share.

# settle_large_sale CLOSING_DATE < FIELDS
#
# Settles a sale for $1,000,000, whose other fields are read as JSON with no braces around them.
# Leaves the text in out.txt and the JSON in out.json.
settle_large_sale() {
  {
    echo '{"property": "1 Elm St", "buyer": "Bo", "seller": "Sam", "price": 1000000,'
    echo "\"closing_date\": \"$1\","
    cat
    echo '}'
  } > sale.json

  "$PROGRAM" sale.json > out.txt
  "$PROGRAM" --json sale.json > out.json
}
