# Notes

## Open questions for the owner
1. **What if the permitted list leaves out "not this customer's number" or "splits numbers that must stay together"?** Then the spec's rules collide: a stranger's number or half a block would have to move. For now such a registry is refused when it's loaded, so `not_on_account` and `splits_group` have to be listed.
2. **Does a true, permitted ground hold a number if the carrier never raised it?** For now it does, since the spec has each request tested and asks for all needed corrections.
3. **Who wins when two requests in one run ask for the same number?** For now each is judged alone, so both may be told that it can move. Only a transfer that the registry records as pending holds a number.

## Rules that must always hold
1. Every number that I ask for gets exactly one outcome, even if my ranges overlap, and no other number gets one.
2. Numbers that must stay together all move or all stay, even if I asked for only some of them.
3. A reason outside the permitted list never holds my number.
4. Nobody takes a number that isn't on the account that they named.
5. I'm told of every correction at once, and each held number has one.
6. A refusal is upheld only where its ground is permitted and true. All the rest of it is reported as unsupported.
7. Nothing is stranded without the answer saying so.
