# Notes

## Open questions
None.

## Rules that must always hold
1. I'm dealt exactly as many blocks as I have marked arrived, none of them my own, and no more from
   one maker than the cap allows. Every arrived block is dealt exactly once, every set-aside block
   goes back to its maker, and no other block is in an envelope.
2. If the arrived blocks can be dealt that way, closing deals them, once no block is expected or the
   host says to go without. If they can't, it says so, and the swap stays open with nothing dealt.
   The makers that it names did send more than the envelopes can take from them. None of this
   depends on what other swaps the service holds.
3. A closed swap is final. It has an envelope, even an empty one, for exactly those who were its
   members when it closed. Its members, their names, its blocks' statuses and its envelopes never
   change, however often it's closed again, whatever races the close, and whatever rows another
   program writes. No swap goes back to an earlier name of mine unless I'm renamed again, so a
   rename that overlaps a close is on the envelopes, or never shows in that swap.
4. Only the host sets the cap, checks blocks in, previews or closes the swap, or looks in the
   envelopes, even in mine. Nobody but me and the host can see or withdraw my blocks.
5. Once my token has been replaced, nothing more is saved under the old one.
6. The preview tells the truth. If nothing else changes, closing without the expected blocks
   succeeds exactly when `has_deal` is true. It succeeds at `least_cap` and at no lower cap. It
   succeeds once `surplus` is set aside, and setting aside fewer blocks never would do.
7. Only I and staff can change my name. A rename changes nothing else of mine and nobody else's
   name, and one that's refused changes nothing at all.

## Other rules
### Accounts
- Account 1 takes an issued token, as well as ADMIN_TOKEN. Issuing one doesn't end ADMIN_TOKEN, and
  changing ADMIN_TOKEN doesn't end the issued one or any other staff's.
- Two accounts may have the same name.
- Someone who may not rename an account gets 403, whether or not it exists or the name is valid.

### Swaps
- Joining twice is the same as joining once. There are no bans, so a member who's been removed can
  join again.
- A request registers all of its blocks or none.
- In either kind of swap, the host can give a block any status, whatever it had before.
- A swap with no arrived blocks closes, for good, with nothing dealt.
- The deal isn't random. It favors giving each envelope blocks from different makers, but only the
  cap is promised.
- Any change to a closed swap, or a preview of it, gets 409 `swap_closed`. Asking for an open one's
  envelopes gets 409 `swap_open`.

### Limits
- A cap is at least 1. An account's name has 1 to 100 characters, and a swap's name or a block's
  description 1 to 200.
- An account can host 10,000 swaps. A swap can have 500 members and 50,000 blocks, and 1,000 blocks
  from each member, whatever their status. A request that would go past one of these quotas gets
  409, but one with over 1,000 descriptions gets 400.
- Each reply to an `Idempotency-Key` is kept for a day, at up to 1 MiB. An account may have any
  number of them.

### Waiting
- A token runs four requests at once on each copy of the server. Others wait for up to 20 seconds,
  and then get 429 `busy`. An account's changes are made one at a time.
- Renaming a member or replacing their token may wait for a swap of theirs to finish closing. Two
  staff who do either to each other at once are answered as promptly as anyone.
- For any swap within the quotas, a preview takes at most 3 seconds, and a close at most 10. Its
  envelopes don't get slower as other swaps pile up. None of that needs upkeep by the operator.
