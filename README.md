# Phone Number Transfer Check

A library that judges requests to move phone numbers between carriers, and a small command that drives it. For each case it says which numbers may move, what has to be corrected, what the move would strand, and how much of the old carrier's refusal is unsupported.

## Run it

    stet build
    tmp/main examples/registry.json examples/cases.json
    tmp/main --json examples/registry.json - < examples/cases.json

The first run prints [examples/rulings.txt](examples/rulings.txt), which ends with:

    Case "mobile"
      May move: +447700900123
      Objection "name_mismatch"
        Unsupported by the records: +447700900123
      Objection "unpaid_balance"
        Unsupported, as it isn't a permitted ground: +447700900123

The exit code is 0 once every case is judged, whatever the rulings. It's 2 for bad arguments or input, when nothing is judged, and 3 if the output couldn't be written.

## Input

Both files are JSON, and [examples/](examples) has one of each. A number is written `"+442079460000"`, a range `"+442079460000..+442079460099"` and a date `"2027-02-01"`. `numbers` is always a list of numbers and ranges. Fields in brackets may be left out, and unknown fields are refused.

| Object | Fields |
|-|-|
| The registry | `policy`, `accounts` |
| `policy` | `permitted_grounds`, [`name_tolerance`] |
| `name_tolerance` | [`max_typos`], [`ignored_words`], [`ignores_accents`], [`ignores_word_order`] |
| An account | `carrier`, `id`, `holder`, `numbers`, [`postcode`], [`main_number`], [`blocks`], [`services`], [`pending`], [`is_closed`], [`is_locked`], [`is_in_arrears`], [`contract_ends`] |
| A service | `id`, `numbers`, and a `link` of `moves_together` (a hunt group) or `stays_behind` (broadband, an alarm) |
| A case | `id`, `request`, [`objections`] |
| `request` | `carrier`, `account`, `name`, `date`, `numbers`, [`postcode`], [`released_services`], [`new_main_number`] |
| An objection | `reason`, which is a ground's name or any other text, and [`numbers`] if it isn't to the whole request |

The registry chooses its permitted grounds from these. It has to include the first two ([NOTES.md](NOTES.md) says why).

| Ground | It's true when |
|-|-|
| `not_on_account` | The number isn't on the named account, or the carrier has no such account |
| `splits_group` | The request has only part of a block, or of a service that moves together |
| `name_mismatch` | The name differs from the holder's by more than the tolerance |
| `postcode_mismatch` | The account has a postcode, and the request doesn't give it. One that has only spacing and punctuation counts as none |
| `account_closed`, `account_locked`, `unpaid_balance` | The account's record says so |
| `under_contract` | The request's date is on or before `contract_ends` |
| `transfer_pending` | The number is in the account's `pending` list |
| `strands_service` | The number carries a service that stays behind, and the request doesn't release it |
| `strands_numbers` | The main number would leave while others stay, and none of those is named as the new one |

Two names match if they're within the tolerance with the ignored words dropped from both, or with those words kept in both. Each name may be read with its full stops left out, as in "P.L.C.", or with all of them taken as spaces, as in "Mr.John". Either reading of one may match either reading of the other. A misspelled or run-together ignored word isn't dropped, so "Dental Limted" differs from "Dental Ltd", and "MrJohn Smith" from "John Smith".

## Use the library

Load a `Registry` once, and pass it to `judge` with each case. The library reads no files and no clock. In a file beside the others in src/:

```stet
import json
import ./registry { Records, Registry }
import ./rulings { Case, judge }

pub fn movable_numbers(registry_json: Str, case_json: Str) -> Text {
  loaded = Registry(json.decode_strict<Records>(registry_json))
  ruling = judge(loaded, json.decode_strict<Case>(case_json))
  "{ruling.decision.may_move}"
}
```

Ranges are never spelled out, so their length costs nothing. Each request does look at all the blocks and services of its own account.

## What's proved

These hold for every ruling that `judge` returns. That the registry finds each account that it was given is only tested.

- Each requested number either may move or is held, and is in exactly one range of those two lists. No other number is in either.
- The numbers of a block, or of a service that moves together, on the named account all move or all stay.
- Only numbers on the named account may move.
- Every held number has a correction on a permitted ground, and the carrier's objections never change an outcome.
- Every permitted ground that's found true gets a correction. If none is found true of a request for a known account, all of it may move. Finding whether a ground is true is only tested, apart from `not_on_account` and `splits_group`.
- On a known account, a correction holds only the numbers that it names, and those that must stay with them.
- Each unreleased service that the moving numbers would cut off is reported. So is each number that's left behind, once the account is found to lose its main number. Finding that is only tested.
- An objection is upheld for just those of its numbers that a correction on the same permitted ground holds. All its other numbers are reported as unsupported.
- A name that matches with no ignored words also matches with any list of them. Which names match in the first place is only tested.
- `postcode_mismatch` is never found true if the record has no postcode, or one of only spacing and punctuation. Which characters those are is only tested.

## What's only tested, or checked at run time

- Whole rulings are compared with a slow model on generated accounts and requests. That also covers when a main number is held, and that nothing is reported as stranded without cause.
- Matching names is compared with a slow model too, on generated names and tolerances. That case, spacing and punctuation never count is tested on those names, and on each space, punctuation mark and cased letter in Unicode.
- Matching postcodes, reading the input and printing the rulings are tested.
- Each registry is checked as it's loaded: no number may be on two accounts, and an account's blocks and services may use only its own numbers. That check is tested, and it's what keeps a request from splitting another account's block.
- test/large.sh runs the built program on 100,000 accounts and cases, with a range of 10^14 numbers and a chain of 50,000 blocks.
