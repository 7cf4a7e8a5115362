#!/bin/sh
# One request has a range of 10^14, and excepts half of it and 150,000 scattered numbers. Of each
# three of those, one has an alarm, one is in a block and one is off the account. That takes a
# second or so, and would take many minutes if the range were cut again for each of them.
set -eu

. "$(dirname "$0")/list.sh"

cat > registry <<END
{"policy": {"permitted_grounds": ["not_on_account", "splits_group", "strands_service"]},
 "accounts": [{"carrier": "C", "id": "A", "holder": "Ann",
  "numbers": ["+100000000000000..+299999999999999"],
  "blocks": [$(list '"+1%012d20..+1%012d29"')],
  "services": [$(list '{"id":"%012d","link":"stays_behind","numbers":["+1%012d00"]}')]}]}
END
cat > cases <<END
[{"id": "1", "request": {"carrier": "C", "account": "A", "name": "Ann", "date": "2027-02-01",
  "numbers": ["+100000000000000..+199999999999999"],
  "except": ["+150000000000000..+299999999999999",
             $(list '"+3%012d00"'), $(list '"+1%012d29"'), $(list '"+1%012d00"')]}}]
END

moving=$(list '+1%012d01..+1%012d19, +1%012d30..+1%012d99' ', ')
moving="${moving%..*}..+149999999999999"
held=$(list '+1%012d20..+1%012d28' ', ')
advice='Ask for these numbers too, or leave out those that must stay with them'
cat > expected <<END
Case "1"
  May move: $moving
  Held: $held
  Correction: splits_group holds $held
    $advice: $(list '+1%012d29' ', ')
  Proposed amendment
    Ask for: $moving
    Left out for splits_group: $held
END

(ulimit -t 20 && "$PROGRAM" --amend registry cases > out)
cmp expected out
