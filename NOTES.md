# Notes

## Open questions
- **Who may host, and who may join?** The spec doesn't say. The operator hands out accounts, as a
  guild would, and any account may host a swap, see every swap's name and cap, and join an open one.
  A host can remove a member, but can't stop them from joining again.
- **May a quilter look in their own envelope?** The spec gives that to the host, so only the host
  may.
- **Should a swap with no blocks close?** Dealing nothing meets every rule, and the spec says that a
  deal has to be found if one exists. So it closes, for good, with empty envelopes.

## Rules that must always hold
1. I get back exactly as many blocks as I sent, and each block goes in exactly one envelope.
2. I never get one of my own blocks.
3. I never get more blocks from one maker than the cap allows.
4. If the blocks can be dealt that way, closing deals them. If they can't, it says so, and the swap
   stays open with nothing dealt.
5. Once a swap is closed, its envelopes never change, however often it's closed again.
6. Only the host sets the cap, closes the swap or looks in the envelopes, and nobody but me and the
   host can withdraw my blocks.
