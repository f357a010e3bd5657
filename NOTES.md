# Notes

## Open questions
None.

## Rules that must always hold
1. I'm dealt exactly as many blocks as I have marked arrived. Every arrived block is dealt exactly
   once, every set-aside block goes back to its maker, and no other block is in an envelope.
2. I'm never dealt one of my own blocks.
3. I'm never dealt more blocks from one maker than the cap allows.
4. If the arrived blocks can be dealt that way, closing deals them, once no block is expected or the
   host says to go without. If they can't, it says so, and the swap stays open with nothing dealt.
   The makers that it names did send more than the envelopes can take from them. None of this
   depends on what other swaps the service holds.
5. Once a swap is closed, its members, its blocks' statuses and its envelopes never change, however
   often it's closed again, and even if a check-in races the close. A rename never reaches a swap
   that has already closed, in its member list or on its envelopes.
6. Only the host sets the cap, checks blocks in, previews or closes the swap, or looks in the
   envelopes, and nobody but me and the host can see or withdraw my blocks.
7. Once my token has been replaced, nothing more is saved under the old one.
8. The preview tells the truth. If nothing else changes, closing without the expected blocks
   succeeds exactly when `has_deal` is true. It succeeds at `least_cap` and at no lower cap. It
   succeeds once `surplus` is set aside, and setting aside fewer blocks never would do.
9. Only I and staff can change my name, and a refused request changes nothing.
10. Renaming me leaves my id, my role, my token, my memberships and my blocks as they were, and
    changes nobody else's name.
11. A closed swap has envelopes for exactly those who were its members when it closed, whatever rows
    another program writes.
12. Once a swap has shown my new name, it never goes back to an earlier one unless I'm renamed
    again. A rename that overlaps a close is on the envelopes, or never shows in that swap.

## Other rules
- The operator hands out accounts. Any account may host a swap, see every swap's name and cap, and
  join an open one. There are no bans, so a member who's been removed can join again.
- A quilter can't look in their own envelope, unless they're the host.
- A swap with no arrived blocks closes, for good, with nothing dealt.
- Account 1 takes an issued token, as well as ADMIN_TOKEN. Issuing one doesn't end ADMIN_TOKEN, and
  changing ADMIN_TOKEN doesn't end the issued one or any other staff's.
- An account has no daily limit. Each reply to an `Idempotency-Key` is kept for a day, at up to
  1 MiB.
- A cap is at least 1, and a swap's `check_in` never changes.
- A closed swap can't be opened again, and no swap can be deleted. Any change to a closed one, or a
  preview of it, gets 409 `swap_closed`. Asking for an open one's envelopes gets 409 `swap_open`.
- In either kind of swap, the host can give a block any status, whatever it had before. A check-in
  names 1 to 1,000 ids, counting repeats, and changes nothing if one isn't in the swap.
- In a check-in swap, withdrawing a block that's arrived or set aside, or leaving with one, gets 409
  `blocks_held`. That never stops the host, even if the blocks are their own.
- The deal isn't random. It favors giving each envelope blocks from different makers, but only the
  cap is promised.
- Every member has an envelope, even if there's nothing in it.
- Joining twice is the same as joining once.
- A batch is registered whole or not at all. Only a block's status can be edited, so for anything
  else, withdraw it and register another.
- A token runs four requests at once on each copy of the server. Others wait for up to 20 seconds,
  and then get 429 `busy`. An account's changes are made one at a time.
- Staff have no rights in a swap, but they can rename any account, or issue a token for it.
- An account's name has 1 to 100 characters, and a swap's name or a block's description 1 to 200.
  Two accounts may have the same name.
- Someone who may not rename an account gets 403, whether or not it exists or the name is valid.
- A new name shows at once in every open swap, and on their envelopes when they close.
- Renaming a member or replacing their token may wait for a swap of theirs to finish closing. Two
  staff who do either to each other at once are answered as promptly as anyone.
- An account can host 10,000 swaps. A swap can have 500 members and 50,000 blocks, and 1,000 blocks
  from each member, whatever their status. A request that would go past one of these gets 409, but a
  single batch of over 1,000 gets 400.
- For any swap within those quotas, a preview takes at most 3 seconds, and a close at most 10. Its
  envelopes don't get slower as other swaps pile up. None of that needs upkeep by the operator.
