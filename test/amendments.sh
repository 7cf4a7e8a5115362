#!/bin/sh
# One request has the first number of each of 150,000 scattered blocks, and a range of 10^14. Of
# each three blocks, one is completed, one has a pending number and one has an alarm. Amending it
# takes a second or so, and would take many minutes if each group were looked at separately.
set -eu

. "$(dirname "$0")/list.sh"

cat > registry <<END
{"policy": {"permitted_grounds": ["not_on_account", "splits_group", "transfer_pending",
                                  "strands_service"]},
 "accounts": [{"carrier": "C", "id": "A", "holder": "Ann", "main_number": "+100000000000000",
  "numbers": ["+100000000000000..+299999999999999"],
  "blocks": [$(list '"+1%012d00..+1%012d09"'), $(list '"+1%012d20..+1%012d29"'),
             $(list '"+1%012d40..+1%012d49"')],
  "pending": [$(list '"+1%012d25"')],
  "services": [$(list '{"id":"%012d","link":"stays_behind","numbers":["+1%012d45"]}')]}]}
END
cat > cases <<END
[{"id": "1", "request": {"carrier": "C", "account": "A", "name": "Ann", "date": "2027-02-01",
  "numbers": [$(list '"+1%012d00"'), $(list '"+1%012d20"'), $(list '"+1%012d40"'),
              "+200000000000000..+299999999999999"]}}]
END
cat > expected <<END
  Proposed amendment
    Ask for: $(list '+1%012d00..+1%012d09' ', '), +200000000000000..+299999999999999
    Name as the new main number: +100000000000010
    Added, as they must stay with requested numbers: $(list '+1%012d01..+1%012d09' ', ')
    Left out for transfer_pending: $(list '+1%012d20' ', ')
    Left out for strands_service: $(list '+1%012d40' ', ')
$(list '    To release before its numbers can move: the service "%012d"' '\n')
END

(ulimit -t 20 && "$PROGRAM" --amend registry cases > out)
sed -n '/^  Proposed amendment/,$p' out | cmp expected -
