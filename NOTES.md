# Notes

## Open questions
- **Who may host, and who may join?** The spec doesn't say. The operator hands out accounts, as a
  guild would, and any account may host a swap, see every swap's name and cap, and join an open one.
  A host can remove a member, but can't stop them from joining again. So one person can keep a swap
  from closing, by coming back with too many blocks. Invitations or bans would stop that.
- **May a quilter look in their own envelope?** The spec gives that to the host, so only the host
  may.
- **Should a swap with no blocks close?** Dealing nothing meets every rule, and the spec says that a
  deal has to be found if one exists. So it closes, for good, with empty envelopes.
- **Should the admin's account take an issued token?** Account 1 does, as well as ADMIN_TOKEN.
  Issuing one doesn't end ADMIN_TOKEN, and changing ADMIN_TOKEN doesn't end the issued one or any
  other staff's. The route could refuse account 1 instead.
- **Should an account have a daily limit?** It has none. Within the quotas it can store 10 million
  blocks in its own swaps, and each reply to an `Idempotency-Key` is kept for a day, at up to 1 MiB.
  That trusts whoever is given an account not to fill the disk.

## Rules that must always hold
1. I get back exactly as many blocks as I sent, and each block goes in exactly one envelope.
2. I never get one of my own blocks.
3. I never get more blocks from one maker than the cap allows.
4. If the blocks can be dealt that way, closing deals them. If they can't, it says so, and the swap
   stays open with nothing dealt. The makers that it names did send more than the envelopes can take
   from them.
5. Once a swap is closed, its members and their envelopes never change, however often it's closed
   again.
6. Only the host sets the cap, closes the swap or looks in the envelopes, and nobody but me and the
   host can see or withdraw my blocks.
7. Once my token has been replaced, nothing more is saved under the old one.

## Other rules
- A cap is at least 1.
- A closed swap can't be opened again, and no swap can be deleted. Any change to a closed one gets
  409 `swap_closed`, and asking for an open one's envelopes gets 409 `swap_open`.
- The deal isn't random. It favors giving each envelope blocks from different makers, but only the
  cap is promised.
- A member who sent nothing gets an empty envelope.
- Joining twice is the same as joining once.
- A batch is registered whole or not at all. A block can't be edited, so withdraw it and register
  another.
- A token runs four requests at once on each copy of the server. Others wait for up to 20 seconds,
  and then get 429 `busy`. An account's changes are made one at a time.
- Staff have no rights in a swap, but they can issue a token for any account.
- An account's name has 1 to 100 characters, and a swap's name or a block's description 1 to 200.
- An account can host 10,000 swaps. A swap can have 500 members and 50,000 blocks, and 1,000 blocks
  from each member. A request that would go past one of these gets 409, but a single batch of over
  1,000 gets 400.
