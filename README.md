# Phone Number Transfer Check

A customer who changes phone carriers can ask to take their numbers along, and the old carrier may refuse. This program is for the national registry that settles those disagreements. It tests a request against the registry's records, and says which numbers may move, what has to be corrected, what the move would leave broken, and how much of the refusal is unsupported. It can also propose an amended request that will go through.

It's a library, with a small command that drives it.

## A first case

The registry gives the program its records and its policy. In [examples/registry.json](examples/registry.json), Harbour Dental Ltd has a hundred numbers with the carrier Oldtel. Those that end in 010 to 019 are a block that can't be split, and so are 020 to 029. The one that ends in 050 carries a lift alarm.

A *case* is a customer's request, together with the old carrier's objections. Here the practice asks for a block and a half, and for the alarm's number. Oldtel refuses all of it, saying that the name is wrong and that a block would be split. Run this from the top of the project:

```sh
stet build
tmp/main examples/registry.json - <<'END'
[{
  "id": "dental",
  "request": {
    "carrier": "Oldtel",
    "account": "B-1001",
    "name": "Harbor Dental Limited",
    "postcode": "N1 9GU",
    "date": "2027-02-01",
    "numbers": ["+442079460010..+442079460024", "+442079460050"]
  },
  "objections": [{ "reason": "name_mismatch" }, { "reason": "splits_group" }]
}]
END
```

It prints this *ruling*:

```text
Case "dental"
  May move: +442079460010..+442079460019
  Held: +442079460020..+442079460024, +442079460050
  Would strand the service "lift alarm"
  Correction: splits_group holds +442079460020..+442079460024
    Ask for these numbers too, or leave out those that must stay with them: +442079460025..+442079460029
  Correction: strands_service holds +442079460050
    Release the stranded services, or leave these numbers out: +442079460050
  Objection "name_mismatch"
    Unsupported by the records: +442079460010..+442079460024, +442079460050
  Objection "splits_group"
    Upheld: +442079460020..+442079460024
    Unsupported by the records: +442079460010..+442079460019, +442079460050
```

The whole block may move. The half block is *held*, which means that it stays with Oldtel for now. So is the alarm's number, since moving it would *strand* the alarm, which would stop working. Each *correction* tells the customer what to put right. The name is as close to the holder's as this registry requires, so Oldtel's first objection is unsupported. Its second is upheld, but only for the half block.

`splits_group` and `strands_service` are *grounds*, which are the reasons for refusal that can be tested against the records. The registry's policy says which grounds are permitted. One that's both permitted and true holds a number, whether or not the carrier raised it, and no other reason does.

**Rulings and amendments are for the registry's staff.** Don't pass one on as it stands to a requester whose name or postcode didn't match. Nothing is withheld from it, so it may tell of the account's arrears, its services and its other numbers, and an amended date tells when its contract ends.

## The command

    tmp/main [--json] [--amend] REGISTRY CASES

`REGISTRY` is a file with the policy and the accounts. `CASES` is a file with a list of cases, or `-` for standard input. `--json` prints the rulings as JSON, and `--amend` follows each with an [amendment](#amendments). For [examples/cases.json](examples/cases.json), the command prints [examples/rulings.txt](examples/rulings.txt), or with `--amend`, [examples/amendments.txt](examples/amendments.txt).

The exit code is 0 once every case is judged, whatever the rulings. It's 2 for bad arguments or input, when nothing is judged, and 3 if the output couldn't be written.

## Input

Both files are JSON, and [examples/](examples) has one of each. A number is written `"+442079460000"`, a range `"+442079460000..+442079460099"` and a date `"2027-02-01"`. `numbers` and `except` are always lists of numbers and ranges. Fields in brackets may be left out, and unknown fields are refused.

| Object | Fields |
|-|-|
| The registry | `policy`, `accounts` |
| `policy` | `permitted_grounds`, [`name_tolerance`] |
| `name_tolerance` | [`max_typos`], [`ignored_words`], [`ignores_accents`], [`ignores_word_order`] |
| An account | `carrier`, `id`, `holder`, `numbers`, [`postcode`], [`main_number`], [`blocks`], [`services`], [`pending`], [`is_closed`], [`is_locked`], [`is_in_arrears`], [`contract_ends`] |
| A service | `id`, `numbers`, and a `link` of `moves_together` (a hunt group) or `stays_behind` (broadband, an alarm) |
| A case | `id`, `request`, [`objections`] |
| `request` | `carrier`, `account`, `name`, `date`, `numbers`, [`except`], [`postcode`], [`released_services`], [`new_main_number`] |
| An objection | `reason`, which is a ground's name or any other text, and [`numbers`] if it isn't to the whole request |

Case ids may repeat, and rulings come in the order of the cases. So match them up by position, unless you know that your ids are unique.

## Grounds

A *group* is a set of numbers that must stay together, or else a lone number. A block is a group, and so are the numbers of a service that moves together. If two of those share a number, they make one group. An account's *main number* is the one that its others are billed and routed under, and its *pending* numbers are those that another transfer is already moving. A customer *releases* a service by listing it in `released_services`, to accept that it will stop.

The registry chooses its permitted grounds from these. It has to include the first two, since otherwise a stranger's number or half a block would have to move.

| Ground | It's true when |
|-|-|
| `not_on_account` | The number isn't on the named account, or the carrier has no such account |
| `splits_group` | The request has only part of a block, or of a service that moves together |
| `name_mismatch` | The name differs from the holder's by more than the tolerance |
| `postcode_mismatch` | The account has a postcode, and the request doesn't give it. One that has only spacing and punctuation counts as none |
| `account_closed`, `account_locked`, `unpaid_balance` | The account's record says so |
| `under_contract` | The request's date is on or before `contract_ends` |
| `transfer_pending` | The number is in the account's `pending` list |
| `strands_service` | The number carries a service that stays behind, and the request doesn't release it |
| `strands_numbers` | The main number would leave while others stay, and none of those is named as the new one. A pending number can be that only for other pending ones |

A permitted ground that's true of one number holds all that's requested of its group. Six grounds hold a whole request: `name_mismatch`, `postcode_mismatch`, `account_closed`, `account_locked`, `unpaid_balance` and `under_contract`. They make no difference to the other corrections, or to what's reported as stranded.

Wherever a new main number is chosen or checked, every number of a group that has a pending number counts as pending, since the other transfer takes the whole group. That holds whether or not `transfer_pending` is permitted.

The policy has to give the grounds' names exactly. A carrier's reason names a ground if it differs from the name only in case, spacing or punctuation, as a postcode may, so "Name mismatch" is reviewed just as `name_mismatch` is. No typo is allowed, and no other wording is recognized. The ruling shows the reason as the carrier wrote it.

## Names

Case, spacing and punctuation never count in a name or a postcode. All else does, unless the policy's `name_tolerance` allows more in a name. It can allow a number of typos, list words to ignore, such as "Ltd" or "Mr", and ignore accents or the order of words.

Two names match if they're within the tolerance with the ignored words dropped from both, or with those words kept in both. Each name may be read with its full stops left out, as in "P.L.C.", or with all of them taken as spaces, as in "Mr.John". Either reading of one may match either reading of the other. An ignored entry of several words, such as "A/S", is dropped only whole. A misspelled or run-together ignored word isn't dropped, so "Dental Limted" differs from "Dental Ltd", and "MrJohn Smith" from "John Smith".

Adding, dropping or replacing one written letter is one typo, in any script, even if that letter can also be spelled as two. So "Hans WeiB" is one typo from "Hans Weiß", and "HANS WEISS" is none.

**List the dotted forms that you want dropped.** A word with a full stop between two of its letters may be someone's initials, so it's dropped only by an entry in which that word has such a stop too. "Mr" doesn't drop the "M.R." of "M.R. Patel", and "PLC" doesn't drop "P.L.C.". The entry "P.L.C." drops both "P.L.C." and "PLC". A stop at the end of a word, as in "Mr." or "Ltd.", makes no difference.

If word order is ignored, the surname may come first, whatever the spacing and wherever a typo falls. Any other order matches only if the names are within the tolerance with their words sorted.

Name matching has these limits:
- Initials without stops are still taken for a title, so "MS Patel" passes for "Mr Patel" if "Mr" and "Ms" are ignored.
- Initials that are kept are compared like any other letters. So "M.R. Patel" matches "Mr Patel", from which it differs only in case and punctuation, and it's one typo from "M.S. Patel".
- With its stops taken as spaces, each initial is a word of its own, which an entry of single letters can drop. So "A.S. Hansen" passes for "Hansen" if "A/S" is ignored, and "M.S. Patel" for "S. Patel" if "M" is.
- Spaced initials are words of their own, so "P. L. C." is dropped only by an entry that's spaced too, and not by "P.L.C." or "PLC".
- A name doesn't get both allowances for letters such as "ß" at once. If it spells one of them as two, a typo on another may count as two. So with one typo allowed, "Großmann-WeiB" passes for "Großmann-Weiß", but "Grossmann-WeiB" doesn't.
- A typo in a word's first letter can hold a rightful holder if three or more words are also shuffled, as in "An Ban Nguyen" for "Nguyen Van An".
- If accents count, Turkish capitals beside a title can hold one too, as in "MR ALİ YILMAZ" for "Ali Yılmaz". Ignoring accents settles that.

## All of these, except those

A request may have `except`, a list of the numbers and ranges to leave with the old carrier:

    "numbers": ["+442079460030..+442079460060"],
    "except": ["+442079460050"]

The *requested* numbers are those in `numbers` that aren't in `except`, and the ruling is the one that listing just those would get. So an excepted number neither moves nor is held, and an objection to it is unsupported. If it's on the account, it stays there, and can be the new main number. Excepting part of a group holds the rest for `splits_group`.

The entries may overlap, and may lie outside `numbers` or off the account. So a mistyped entry that excepts nothing isn't pointed out, and the number that was meant may move. An empty list is the same as none. A request that excepts all of its numbers is refused as bad input.

## Amendments

An amendment rewrites a request so that it will go through, as far as rewriting can. With `--amend`, the ruling on the first case above is followed by this one:

      Proposed amendment
        Ask for: +442079460010..+442079460029
        Added, as they must stay with requested numbers: +442079460025..+442079460029
        Left out for strands_service: +442079460050
        To release before its numbers can move: the service "lift alarm"

**An amendment is only a proposal.** The customer has to agree to the added numbers before the amended request is sent.

Starting from the requested numbers, an amendment:

1. Completes each group that the request has part of.
2. Leaves out, whole, each group in which some number would be at fault for `not_on_account`, `transfer_pending` or `strands_service`, if that ground is permitted. It never releases a service. A group that has an excepted number can't be completed, so it's left out too, for `splits_group`. It's listed under any other ground that's true of it, but never under `strands_service`.
3. Names a new main number, if what remains would leave numbers without one, whether or not `strands_numbers` is permitted. That's the lowest number that stays and isn't pending, or the lowest that stays if all are pending. Here, all of a group that has a pending number counts as pending.
4. Moves the date to the day after the contract ends, if `under_contract` is permitted and true. If the contract ends on 9999-12-31, the date stays.

All else stays as written, even a wrong name or postcode, and objections play no part. For an unknown account, every requested number is left out for `not_on_account`, and nothing else is listed.

An amendment never asks for an excepted number. It doesn't list one as left out either, and taking it out of `numbers` doesn't count as a change.

With `--json` too, each ruling gains `amendment`, which always has these fields. Grounds come in the order of corrections, and services in the account's order.

| Field | What it has |
|-|-|
| `request` | The amended request, which can be put in a case as it is, or null if no number remains. It has the same `except`, sorted and merged, or an empty list |
| `added` | Its numbers that weren't requested |
| `left_out` | For each ground that left something out, the `ground` and the requested `numbers` that it left out. A number may be under two grounds |
| `to_release` | If `strands_service` is permitted, the ids of the unreleased services that stay behind and are on a requested number or its group, unless that group has an excepted number |
| `would_strand` | The ids of the services that the amended request would strand, as it can where that ground isn't permitted |
| `still_needed` | The permitted, true grounds that rewriting can't cure: `name_mismatch`, `postcode_mismatch`, `account_closed`, `account_locked`, `unpaid_balance`, and `under_contract` if the date had to stay |

## Use the library

Load a `Registry` once, and pass it to `judge` with each case. The library reads no files and no clock. In a file beside the others in src/:

```stet
import json
import ./registry { Records, Registry }
import ./rulings { Case, judge }

pub fn movable_numbers(registry_json: Str, case_json: Str) -> Text {
  loaded = Registry(json.decode_strict<Records>(registry_json))
  ruling = judge(loaded, json.decode_strict<Case>(case_json))
  "{ruling.decision.may_move}"
}
```

For an amendment, import `amend` from `./amendments`, and call `amend(loaded, case.request)`.

## Speed

Ranges are never spelled out, so their length costs nothing. Each request does look at all the blocks and services of its own account, and again for each correction. On an account of 20,000 blocks, 20,000 requests have taken about 4 seconds with no corrections, 23 with five each, and 49 when a hunt group had a number in every block. Those are measurements and not limits, and twice as many of both take four times as long. Amending a request takes once or twice as long again as judging it.

A long list of ignored words slows each request. With 1,000 entries, 100,000 requests can take over a minute, where they take about a second with four. A name that doesn't match takes longer if it or the holder's has full stops or isn't all ASCII.

## What's proved

A test tries some cases, but a proof covers every possible registry and request, and the compiler checks it again after each change. It's proved that each requested number gets exactly one outcome, that numbers which must stay together all move or all stay, and that nobody takes a number from an account that they didn't name. It's also proved that only a permitted ground holds a number, that nothing is stranded without the ruling saying so, and that an amended request needs no correction that the amendment doesn't list. Reading the files and printing the answers are only tested, as is the treatment of particular letters and signs in names.

The rest of this section gives the details. The proofs cover the library, from `Records` and a `Case` to the `Ruling` and the `Amendment`, for every call that returns. They take the standard library as given, including its dates and its Unicode functions.

**The registry**
- Records are accepted just when they permit `not_on_account` and `splits_group`, list no account twice, put no number on two accounts, and each account is in order. That means that it has a holder, lists no service twice, and mentions only its own numbers in its blocks, services, pending list and main number.
- A loaded registry finds each account that it was given, unchanged, and no other.

**Which numbers move**
- Each requested number either may move or is held, and is in exactly one range of those two lists. No other number is in either, so no excepted number is.
- A request with `except` gets the same ruling, objections included, as one that lists just the other numbers.
- The numbers of a block, or of a service that moves together, all move or all stay, on every account in the registry.
- Only numbers on the named account may move. For an unknown account, all are held by one `not_on_account` correction.
- Every held number has a correction on a permitted ground, and the carrier's objections never change an outcome.

**Grounds, on a known account**
- Each permitted ground that's true of the request as it's written gets a correction, which names just the numbers at fault. For `splits_group`, those are the ones that the request lacks. If no permitted ground is true, all of the request may move.
- The only other correction is `strands_numbers`, where some numbers are held for a fault in themselves or their group, and the main number would leave without them. It isn't given while the main number is held for such a fault too, so it may first appear once that's corrected.
- Whether or not the six grounds that hold a whole request are permitted, and so hold it, the other corrections and what's reported as stranded are the same.
- A correction holds a requested number just when it names that number, or one that must stay with it.
- `postcode_mismatch` is never true if the record has no postcode, or one of only spacing and punctuation.

**Stranding**
- A service is reported just when the request would cut it off without releasing it.
- A number is reported just when the main number would leave it behind with no new one, either as the request is written or once the numbers with a fault in themselves or their group are held.
- If the main number may move, each number that stays is reported, goes with a pending transfer, or has a new main number that stays and that no pending transfer takes. A pending transfer takes each of its numbers' whole group.
- `strands_numbers` holds the main number just when that ground is permitted and some number is reported.
- Where `strands_service` is permitted, what may move cuts off no unreleased service. Where `strands_numbers` is, it leaves no number without a main number.

**Objections**
- A reason names a ground just when it matches the ground's name as a postcode would, apart from case, spacing and punctuation. That it never names two grounds is proved for exact names, and only tested for other spellings.
- An objection is called permitted just when its reason names a permitted ground, and its review has the reason unchanged.
- It's upheld for just those of its numbers that are held by a correction on a permitted ground that it names. All its other numbers are reported as unsupported.

**Amendments**
- Sent against the same records, the amended request gets corrections on just the grounds that are listed as still needed. If none is listed, all of it may move. Only the six grounds given for `still_needed` above can be listed.
- It asks for no excepted number, and has the same `except`.
- It keeps every number that could already move. Each requested number is either in it or listed as left out, never both, and no other number is listed as left out. The added numbers are just those of its numbers that weren't requested.
- Its numbers are just those that steps 1 and 2 leave, and its new main number and its date are as steps 3 and 4 say. It leaves no number without a main number.
- The rest of the request is unchanged, so no service is released, and no name or postcode is filled in.
- A service is listed as stranded just when the amended request would cut it off without releasing it.
- The services to release are just those that the table gives for `to_release`. So none is listed for the sake of a group that has an excepted number, and no number of such a group is listed under `strands_service`.
- For an unknown account, every requested number is left out for `not_on_account`, and nothing else is listed.
- Apart from that, which ground a number is left out for is only tested. So are what's still needed when no number remains, and the order of the lists.

**Names and postcodes**
- They match just when the rules in [src/name_rules.stet](src/name_rules.stet) say so, with typos counted as the fewest characters, or the fewest written letters, added, dropped or replaced. Those rules say for themselves how a name is split into written letters and words, and call none of the code. But they follow much the same steps and could share its mistakes, so the rest of this list is proved as a check on them.
- Two names or postcodes match under any tolerance if, with their spacing and punctuation removed, they're not empty and pair up character for character apart from case.
- A name that matches with no ignored words also matches with any list of them.
- When a name is read with its full stops left out, initials such as "M.R." are never dropped as an ignored word, unless the policy lists that word with stops too. This doesn't cover the reading with stops as spaces, so it's only tested that "M.R. Patel" fails to match "M.S. Patel" when no typo is allowed.
- Two rules limit what passes for the holder's name, where the names differ in more than case, spacing and punctuation. They're proved only if each name has a word and no full stop, so for "J. Smith" they're only tested.
  - Each letter or digit that's nowhere in the holder's name costs a typo, unless it's in an ignored word. Case doesn't count here, nor do accents if they're ignored. If either name isn't all ASCII, the refusal is proved only where there are too many of them both as characters and as written letters.
  - With no tolerance, the names have to have the same letters and digits in the same order. Forms of one letter, such as "Ａ" and "a", count as the same.

## What's only tested, or checked at run time

- The proofs don't say which characters Unicode makes letters, punctuation or each other's capitals. So tests try each space, punctuation mark, invisible character, letter and digit in Unicode, and mixtures of awkward ones such as "İ", "ß" and "´". That one typo is enough for any one letter, that "İ" matches "i", and that accents are ignored when the policy says so, rests on tests too.
- Reading the JSON, numbers and ranges, printing the rulings and amendments, and the exit codes are only tested. So is that a request which excepts all of its numbers is refused, that an amended request reads back from its JSON, and which fault is reported for a refused registry.
- Nothing proves that a call ends without a panic. The few indexes and sums that the compiler couldn't prove safe are checked at run time.
- As a check on the claims themselves, whole rulings and amendments, registries of several accounts and name matching are compared with slow models on generated input.
- test/large.sh runs the built program on 100,000 accounts and cases, with a range of 10^14 numbers and a chain of 50,000 blocks, with and without `--amend`. test/amendments.sh runs it on one request that has part of 150,000 blocks, test/except.sh on one that excepts 150,000 scattered numbers, test/objections.sh on 200,000 objections to one request, and test/reasons.sh on as many whose reasons aren't exact names.
