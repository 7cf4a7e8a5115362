# Reviews

## 2027-01-09, at 5e20ce5

**No bug found.** Five things are for the owner to decide.

### What I tried, on the built program
- 38,561 generated requests on 400 registries, against a model in Python. They mixed `except`, chained groups, services, pending and main numbers, contracts, objections and policies, with numbers at both limits and where they gain a digit. Every ruling and amendment agreed. Each request got the ruling of its twin cut by hand, and each amended request, sent again, got just what was still needed.
- Bad input: repeated keys, a null `except` or postcode, misspelled fields, malformed numbers and dates, Latin-1, files that are empty, cut short, doubled or deeply nested, and the program's own output. Each was refused with exit code 2. A byte-order mark, a link and pipes work, and a full disk gives 3.
- About 75 pairs of names in ten scripts, and each accented Latin, Greek and Cyrillic letter beside a title. Ignoring accents doesn't make "й" into "и", or an iota subscript into its capital, which seems fair.
- Size: 200,000 scattered numbers, exceptions, services or objections, and a name of a million words. The slowest took 1.2 s. 20,000 requests against a service of 20,000 ranges took 6 s.

### For the owner to decide
These use the example registry: Oldtel's B-1001, from "Harbour Dental Ltd" at "N1 9GU", on 2027-02-01. "010" stands for +442079460010.

1. **Should a wrong name hide the need for a new main number?** Ask for 000..099, releasing "lift alarm", as "Somebody Else". The corrections are `name_mismatch` and `transfer_pending` (099), and an objection to 000 for `strands_numbers` is unsupported. Correct only the name, and 000 is held for `strands_numbers`, and that objection is upheld. This follows the proved rule, since a main number that's held leaves nothing behind. But it costs the customer a round, and sits badly with rule 5 in NOTES.md, "every correction at once". `--amend` does name a new main number the first time.
2. **Should an amendment tell me to release a service on the number that I excepted?** Add the block 050..059, and ask for 030..060, except 050, which is the alarm line. The amendment leaves out 051..059 for `splits_group` and for `strands_service`, and says `To release before its numbers can move: the service "lift alarm"`. Releasing it changes nothing: 051..059 are still held. The ruling's advice is to ask for 050 too, so following both would cut off the alarm that the customer meant to keep. NOTES.md records this, and its open question is about the same case.
3. **Should an exception that excepts nothing be pointed out?** Ask for 030..045, except "+44207946040", which is 040 with a digit dropped. All of 030..045 may move, "No amendment is needed", and the text never mentions the exception. The ticket allows entries outside `numbers`, but this is the kind of slip that it set out to prevent.
4. **Is a long list of ignored words expected?** 100,000 requests from "Harbour Dental" take 0.7 s with the example's four entries, 7 s with 100 more, and 67 s with 1,000 more. Names with full stops that don't match take about four times as long. README.md doesn't give this cost.
5. **Should an ignored entry be dropped when it's spaced out?** With "P.L.C." ignored and no typos allowed, "Acme P.L.C." passes for the holder "Acme", but "Acme P. L. C." is held. That follows the rule on how an entry is read, but NOTES.md also says that spacing never counts, and README.md's limits don't give this one.

I also saw the limits that README.md gives for names, such as "MS Patel" passing for "Mr Patel", and two requests for one number both being told that it may move. They behave as described.

## 2027-01-09, at 3dcaf61

**One bug found.** Three things are for the owner to decide. I looked where the review above didn't.

### Bug: one typo is refused if it falls on a letter such as "ß" or "æ"
**Input.** Take the example registry, which allows one typo and ignores accents, and change the holder of H-2002 to "Hans Weiß". Then judge:

    [{"id": "x", "objections": [{"reason": "name_mismatch"}],
      "request": {"carrier": "Oldtel", "account": "H-2002", "name": "Hans WeiB",
                  "date": "2027-02-01", "numbers": ["+447700900123"]}}]

**The right answer.** The number may move, and the objection is unsupported. One character is replaced, and NOTES.md says "A typo is one character added, dropped or replaced". Its exceptions don't cover this letter, nor do README.md's limits on names. The owner has called the same harm a fault before, in the ticket "Rightful holders are refused over a name or a postcode".

**What it did.** It held the number for `name_mismatch`, and upheld the objection. With two typos allowed, the number may move.

Each of these requests is also one character from its holder:

| Holder | Request | Accents ignored | Accents count |
|-|-|-|-|
| "Hans Weiß" | "Hans Wei", "Hans Wei?", "Hans Weiβ" (a Greek beta) | held | held |
| "Jürgen Großmann" | "Jürgen Gromann" | held | held |
| "Søren Kjær" | "Søren Kjør" | held | moves |
| "Anne Lebœuf" | "Anne Lebauf" | held | moves |
| "สมชาย น้ำคำ" | "สมชาย น้ำค" | held | held |
| "Սևակ" | "Սակ" | held | held |

So for "æ" and "œ", a policy that ignores accents refuses a name that the stricter policy accepts.

### What I tried, on the built program
- A character added, dropped or replaced at each place in 27 names in many scripts. The example policy refused 24 of those 987 spellings, all at "ß", "æ", "œ", "ำ", "և" or a half-width kana with a voicing mark.
- 60,000 pairs of names without those letters, mixing a title, the surname first, case, separate accents and at most one typo. All matched under the example policy. Across eight policies, loosening a setting never lost a match.
- Contracts that end on leap days, at a year's end and in the years 0000 and 9999, with each amended request sent again. Other ways of writing a date are refused.
- Backslashes, text that looks like JSON, and every character in Unicode, in ids, names, postcodes and reasons. They came back unchanged in JSON, and forged no line of a ruling. Controls in an error message are escaped.
- Missing, swapped, repeated and misspelled arguments, odd file names, closed input and output, UTF-16, fields of the wrong type, `max_typos` at its limit, and an empty list of cases. README.md's library example compiles and works.
- Size: a million accounts and a million cases take 13 s and 2.5 GB with `--json --amend`. Five million accounts load in 7 s and 3.6 GB. 200,000 nested blocks, or 100,000 services on the same numbers, take under a second.

### For the owner to decide
1. **Should a number be the new main number when it's tied to a pending one?** In the example registry, make 015 the pending number, and ask for 000..099, as in the review above. The amendment leaves out 010..019 and 050, and names 010 as the new main number. Sent again, it all may move, with no warning. But 010 is in one block with 015, so if the other transfer goes through it takes 010 too, and the alarm line 050 has no main number. This follows step 3 as it's written. Naming 050 would be safe.
2. **Is README.md's "up to 5 seconds" meant as a limit?** It's given for 20,000 requests on an account of 20,000 blocks. Clean requests took 2 s. Requests with five corrections each took 14 s, or 33 s with `--amend`. If one hunt group has a number in every block, they took 33 s, or 64 s. I don't count this as a bug, since the owner accepted the time for many requests on one huge account, but the figure is too low.
3. **Should a repeated case id be refused?** Two cases with the id "x" are both judged, and one may say "May move" and the other "Held" for the same number. Only their order tells them apart, so a caller that files rulings by id would lose one. A repeated account or service is refused.
