#!/bin/sh
# A carrier objects to each of 200,000 scattered numbers separately. That takes a second or so, and
# would take many minutes if each objection went through all of the held numbers.
set -eu

numbers() {
  awk 'BEGIN { for (i = 0; i < 200000; i++) printf "%s\"+447%09d\"", i ? "," : "", 2 * i }'
}

cat > registry <<END
{"policy": {"permitted_grounds": ["not_on_account", "splits_group", "account_locked"]},
 "accounts": [{"carrier": "C", "id": "A", "holder": "Ann", "is_locked": true,
               "numbers": [$(numbers)]}]}
END
cat > cases <<END
[{"id": "1",
  "request": {"carrier": "C", "account": "A", "name": "Ann", "date": "2027-02-01",
              "numbers": [$(numbers)]},
  "objections": [$(numbers | sed 's/[^,][^,]*/{"reason":"account_locked","numbers":[&]}/g')]}]
END
awk 'BEGIN {
  for (i = 0; i < 200000; i++) printf "  Objection \"account_locked\"\n    Upheld: +447%09d\n", 2 * i
}' > expected

(ulimit -t 20 && "$PROGRAM" registry cases > out)
tail -n +5 out | cmp expected -
