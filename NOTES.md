# Notes

## Rules that must always hold
1. Every number that I ask for gets exactly one outcome, even if my ranges overlap, and no other number gets one.
2. Numbers that must stay together all move or all stay, even if I asked for only some of them.
3. A reason outside the permitted list never holds my number.
4. Nobody takes a number that isn't on the account that they named.
5. I'm told of every correction at once, and each held number has one.
6. A refusal is upheld only where its ground is permitted and true. All the rest of it is reported as unsupported.
7. Nothing is stranded without the answer saying so.
8. A name that differs from the holder's only in case, spacing or punctuation is never a mismatch, if it has a letter or a digit.
9. A name that would match with no ignored words also matches with any list of them.
10. Nobody is held for a postcode that the record doesn't have.
11. Initials written with stops between them are never taken for an ignored word that the policy lists only without stops. This concerns the reading with stops left out. Where they're taken as spaces, each initial is a word of its own.
12. How a carrier spells its reason never changes which numbers may move.
13. If I send the amended request against the same records, its only corrections are those listed as still needed. If none is listed, all of it may move.
14. An amended request keeps every number that could already move, and each number that I asked for is either in it or listed as left out, never both.
15. An amendment never releases a service for me, or fills in the name or postcode on record.
16. A number that I excepted never moves, and no amendment asks for it.
17. My ruling is the one that I'd get by cutting the ranges by hand.
18. If my main number may move, each number that stays is reported, goes with a pending transfer, or has a new main number that no pending transfer takes.
19. An amendment never tells me to release a service for a group that I excepted part of.
20. One letter added, dropped or replaced in the holder's name costs one typo at most, whichever letter it is.

In these rules, the numbers that I ask for are those in `numbers` that aren't in `except`.

## Other rules
These are the ones that neither SPEC.md nor README.md gives.

**Rulings**
- Each case is judged alone, so two requests for one number may both be told that it can move. Only a transfer that the registry records as pending holds a number.
- "Exactly once" is about the lists of numbers that may move and that are held. Corrections and objections mention numbers again, to explain those lists.
- A business range may be cut anywhere outside its blocks, so one that can be split in tens is recorded as blocks of ten.
- A correction for `splits_group` names all that the request lacks of a group, even numbers that it excepts. Numbers that are then added by hand may need corrections of their own.
- A correction never shows the name or the postcode on record.
- An objection to a number that wasn't requested is unsupported.

**Stranding**
- Stranding is reported even where it isn't a permitted ground, and then it holds nothing.
- A service that stays behind is stranded even if all of the account's numbers move.
- A main number that's held for a fault in itself or its group leaves behind only what wasn't requested.
- A new main number has to be on the account and not requested.

**Names and postcodes**
- Symbols count as punctuation, unless they stand for letters or digits, as "Ⓐ" does. Invisible characters, such as a soft hyphen, a zero-width space or a direction mark, count as punctuation that doesn't end a word. So do the apostrophes U+02BB and U+02BC, which Unicode calls letters.
- Where nothing else differs, "I" is the capital of both "i" and "ı", with or without an accent, "İ" is the capital of "i", with or without a separate dot, and an accent that stands alone, as in "O´Neil", is punctuation. Beside a typo, a dropped word or a changed order, these may count as typos unless accents are ignored.
- A digit costs a typo as a letter does, and swapping two of either is two typos. A written letter includes its accents, its Hebrew or Arabic points and a nukta, even if they're typed separately. A vowel sign or a tone mark in a script such as Hindi's or Thai's is a letter of its own.
- If word order is ignored, any number of either name's first words may be moved to its end.
- An ignored entry is read only with its full stops left out, so "P.L.C." doesn't drop a lone "C". Its words are dropped only where the name has them all in a row, and each that's dotted in the name is dotted in the entry. A name made only of ignored words keeps them.
- A word is dotted if a full stop has one of its letters somewhere before it and another somewhere after it, and a digit isn't a letter here. The stops of a word and its entry needn't be in the same places, so "P.L.C." drops "P.LC".
- A blank name matches nothing, and a registry with a blank holder is refused.

**Input**
- Carriers and ids are compared exactly. Releasing a service that the account doesn't have does nothing.
- A request or an objection with an empty list of numbers is refused.
- Both ends of a range have the same number of digits, in a ruling too.

**Amendments**
- If no number remains, nothing is listed as added or as stranded. A contract that has a day after it isn't listed as still needed then either, so only the ruling tells of it.
- An amendment's text gives the amended request's numbers, and its date and new main number only where they differ from what was written. It doesn't repeat `except`.
