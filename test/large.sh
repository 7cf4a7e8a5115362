#!/bin/sh
# Runs the built program on a large registry, and checks the whole of each answer.
set -eu

# There are 100,000 homes, and a business with 10^14 numbers. Its first 50,000 blocks of ten are
# tied into one chain, by services that are listed from the far end.
awk 'BEGIN {
  printf "{\"policy\":{\"permitted_grounds\":[\"not_on_account\",\"splits_group\","
  printf "\"name_mismatch\",\"transfer_pending\"]},\"accounts\":["
  for (i = 0; i < 100000; i++)
    printf "{\"carrier\":\"C\",\"id\":\"%d\",\"holder\":\"Ann %d\",\"numbers\":[\"+447%09d\"]},", i, i, i
  printf "{\"carrier\":\"C\",\"id\":\"big\",\"holder\":\"Big\",\"pending\":[\"+100000000499999\"],"
  printf "\"numbers\":[\"+100000000000000..+199999999999999\"],\"blocks\":["
  for (i = 0; i < 50000; i++) printf "%s\"+1%013d0..+1%013d9\"", i ? "," : "", i, i
  printf "],\"services\":["
  for (i = 49999; i > 0; i--) {
    printf "{\"id\":\"%d\",\"link\":\"moves_together\",", i
    printf "\"numbers\":[\"+1%013d5\",\"+1%013d3\"]}%s", i - 1, i, (i > 1 ? "," : "")
  }
  print "]}]}"
}' > registry

# Each home asks for its number. The business asks for all of its own, and 100,000 of them again.
awk 'BEGIN {
  start = "\"request\":{\"carrier\":\"C\",\"date\":\"2027-02-01\","
  printf "["
  for (i = 0; i < 100000; i++) {
    printf "{\"id\":\"%d\",%s\"account\":\"%d\",", i, start, i
    printf "\"name\":\"ANN %d\",\"numbers\":[\"+447%09d\"]}},", i, i
  }
  printf "{\"id\":\"big\",%s\"account\":\"big\",\"name\":\"Big\",\"numbers\":[", start
  for (i = 100000; i > 0; i--) printf "\"+1%013d7\",", i
  print "\"+100000000000000..+199999999999999\"]}}]"
}' > cases

awk 'BEGIN {
  for (i = 0; i < 100000; i++) printf "Case \"%d\"\n  May move: +447%09d\n\n", i, i
}' > expected
cat >> expected <<'END'
Case "big"
  May move: +100000000500000..+199999999999999
  Held: +100000000000000..+100000000499999
  Correction: transfer_pending holds +100000000000000..+100000000499999
    Cancel the other transfer of these numbers, or leave them out: +100000000499999
END

"$PROGRAM" registry cases > out
cmp expected out

# With --amend, each home's request stays as it is, and the business leaves out its chain.
awk 'BEGIN {
  for (i = 0; i < 100000; i++) {
    printf "Case \"%d\"\n  May move: +447%09d\n", i, i
    print "  No amendment is needed: the request can go through as it\047s written\n"
  }
}' > amended
tail -n 5 expected >> amended
cat >> amended <<'END'
  Proposed amendment
    Ask for: +100000000500000..+199999999999999
    Left out for transfer_pending: +100000000000000..+100000000499999
END

"$PROGRAM" --amend registry cases > out
cmp amended out
