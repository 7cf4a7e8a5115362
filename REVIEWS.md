# Reviews

## 2027-01-09, at 5e20ce5

**No bug found.** Five things are for the owner to decide.

### What I tried, on the built program
- 38,561 generated requests on 400 registries, against a model in Python. They mixed `except`, chained groups, services, pending and main numbers, contracts, objections and policies, with numbers at both limits and where they gain a digit. Every ruling and amendment agreed. Each request got the ruling of its twin cut by hand, and each amended request, sent again, got just what was still needed.
- Bad input: repeated keys, a null `except` or postcode, misspelled fields, malformed numbers and dates, Latin-1, files that are empty, cut short, doubled or deeply nested, and the program's own output. Each was refused with exit code 2. A byte-order mark, a link and pipes work, and a full disk gives 3.
- About 75 pairs of names in ten scripts, and each accented Latin, Greek and Cyrillic letter beside a title. Ignoring accents doesn't make "й" into "и", or an iota subscript into its capital, which seems fair.
- Size: 200,000 scattered numbers, exceptions, services or objections, and a name of a million words. The slowest took 1.2 s. 20,000 requests against a service of 20,000 ranges took 6 s.

### For the owner to decide
These use the example registry: Oldtel's B-1001, from "Harbour Dental Ltd" at "N1 9GU", on 2027-02-01. "010" stands for +442079460010.

1. **Should a wrong name hide the need for a new main number?** Ask for 000..099, releasing "lift alarm", as "Somebody Else". The corrections are `name_mismatch` and `transfer_pending` (099), and an objection to 000 for `strands_numbers` is unsupported. Correct only the name, and 000 is held for `strands_numbers`, and that objection is upheld. This follows the proved rule, since a main number that's held leaves nothing behind. But it costs the customer a round, and sits badly with rule 5 in NOTES.md, "every correction at once". `--amend` does name a new main number the first time.
2. **Should an amendment tell me to release a service on the number that I excepted?** Add the block 050..059, and ask for 030..060, except 050, which is the alarm line. The amendment leaves out 051..059 for `splits_group` and for `strands_service`, and says `To release before its numbers can move: the service "lift alarm"`. Releasing it changes nothing: 051..059 are still held. The ruling's advice is to ask for 050 too, so following both would cut off the alarm that the customer meant to keep. NOTES.md records this, and its open question is about the same case.
3. **Should an exception that excepts nothing be pointed out?** Ask for 030..045, except "+44207946040", which is 040 with a digit dropped. All of 030..045 may move, "No amendment is needed", and the text never mentions the exception. The ticket allows entries outside `numbers`, but this is the kind of slip that it set out to prevent.
4. **Is a long list of ignored words expected?** 100,000 requests from "Harbour Dental" take 0.7 s with the example's four entries, 7 s with 100 more, and 67 s with 1,000 more. Names with full stops that don't match take about four times as long. README.md doesn't give this cost.
5. **Should an ignored entry be dropped when it's spaced out?** With "P.L.C." ignored and no typos allowed, "Acme P.L.C." passes for the holder "Acme", but "Acme P. L. C." is held. That follows the rule on how an entry is read, but NOTES.md also says that spacing never counts, and README.md's limits don't give this one.

I also saw the limits that README.md gives for names, such as "MS Patel" passing for "Mr Patel", and two requests for one number both being told that it may move. They behave as described.
