#!/bin/sh
# Runs the built program, $PROGRAM, in an empty folder.
set -eu

cat > sale.json <<'END'
{"property": "1 Elm St", "buyer": "Bo", "seller": "Sam", "closing_date": "2027-06-15",
 "price": 300000, "deposits": [{"amount": 9000}]}
END
"$PROGRAM" --json sale.json > out
grep -qF '"brings": 291000.00' out

code=0
echo '{}' | "$PROGRAM" > out 2> err || code=$?
test "$code" = 1
test ! -s out
grep -qF 'property' err

# Output that's lost mustn't pass for a whole statement.
if test -w /dev/full; then
  code=0
  "$PROGRAM" sale.json > /dev/full 2> err || code=$?
  test "$code" = 3
  grep -qF 'the output is incomplete' err
fi
