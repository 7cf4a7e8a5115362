#!/bin/sh
# A carrier gives 200,000 reasons that aren't exact names. Half are a ground in its own spelling,
# and half only begin as one does. That takes a second or so.
set -eu

cat > registry <<'END'
{"policy": {"permitted_grounds": ["not_on_account", "splits_group", "account_locked"]},
 "accounts": [{"carrier": "C", "id": "A", "holder": "Ann", "is_locked": true, "numbers": ["+4410"]}]}
END
awk 'BEGIN {
  printf "[{\"id\":\"1\",\"request\":{\"carrier\":\"C\",\"account\":\"A\",\"name\":\"Ann\","
  printf "\"date\":\"2027-02-01\",\"numbers\":[\"+4410\"]},\"objections\":["
  for (i = 0; i < 100000; i++)
    printf "%s{\"reason\":\"Account locked.\"},{\"reason\":\"Account locked %d\"}", i ? "," : "", i
  print "]}]"
}' > cases
awk 'BEGIN {
  for (i = 0; i < 100000; i++) {
    printf "  Objection \"Account locked.\"\n    Upheld: +4410\n"
    printf "  Objection \"Account locked %d\"\n", i
    print "    Unsupported, as it isn\047t a permitted ground: +4410"
  }
}' > expected

(ulimit -t 20 && "$PROGRAM" registry cases > out)
tail -n +5 out | cmp expected -
