# Reviews

## 2027-01-06, of dcd0002 (renaming)
One bug, which takes a direct write to the database. I found none through the routes alone.

### Bug: another program can add a member and an envelope to a closed swap
- **Input.** Ann and Bo register one block each in a swap with cap 1, and the host closes it. Cy has
  an account, and never joined. As the app's own database user, with the swap's id and Cy's, run
  `insert into name_at_close values (SWAP, CY, 'Cy')`.
- **Right answer.** The insert is refused, as one into `member` is, and the swap still has just Ann
  and Bo. Rule 5 in NOTES.md says that a closed swap's members and envelopes never change. README.md
  says that the database keeps its members from changing "for other programs' writes too".
- **What it did.** The insert was committed. `GET /swaps/SWAP/members` went from Ann and Bo to Ann,
  Bo and Cy. The envelopes gained an empty one for Cy, and `GET /swaps/SWAP/envelopes/CY` went from
  404 to 200. Deleting the row is refused, so she stays. An id with no account, 999999, was added in
  the same way. Ann and Bo each still had one block.

### What I tried
All on the running program, with Postgres 15.
- Odd names, descriptions, ids, caps, cursors and JSON, and repeats under an `Idempotency-Key`, with
  replies on both sides of 1 MiB. A stranger, staff and no token on the routes of an open swap and a
  closed one. A token replaced while a rename's body was still arriving.
- 34,000 random requests from 12 threads, with renames and check-ins racing closes. None got a 5xx,
  and all 44 swaps that closed had fair envelopes, which never changed.
- Killing the server during the largest close, which left the swap open with nothing dealt. Upgrading
  from the build before renaming, which kept a closed swap's envelopes.
- Direct writes to a closed swap's cap, members, statuses, allocations and names. All but the one
  above were refused.
- A search for batch sizes that are slow to deal or preview, on a copy of the algorithm. Its two
  worst swaps, and one of 50,000 blocks, ran under several states of Postgres's statistics. With
  three or four servers sharing the machine, closes took 3 to 8 s, and previews at most 0.1 s.

### For the owner to decide
README.md or NOTES.md names each of these. I tried them, and they could hurt a user.
1. **A name can't be corrected once there are envelopes to see.** They're only shown after the close,
   which fixes their names. Close a swap with Ann in it, and rename her `Anne`: she gets 200, and her
   envelope still says `Ann`. The ticket wants the new name on envelopes, and rule 5 says that they
   never change. Which should win?
2. **A rename during a close can show, and then be lost from that swap.** In the last 0.7 s or so of
   the largest close, renames got 200 and showed in the open swap's member list. The envelopes then
   had an earlier name, for good.
3. **Any account can keep a swap from closing.** Ann and Bo send one block each. Cy joins and
   registers nine, and does so again after the host removes her. Closing gets `no_deal`. Should a
   host be able to bar someone?
4. **A swap can be closed for good with nothing dealt.** If no block has been checked in, the preview
   says `has_deal`, and `?without_expected=true` closes the swap. Checking in then gets
   `swap_closed`, so everyone has to join and register again in a new one.
5. **Changing ADMIN_TOKEN doesn't shut out someone who had it.** A token that was issued to account 1
   beforehand still added a staff account afterward. Staff can also issue themselves anyone's token.
6. **A few callers can slow or burden the service for all.** While four members' requests waited
   behind the largest close, a read of another swap took 2.7 s. And one account added 43 MB of kept
   replies in 4 s, by sending the same check-in under new keys.

Also seen: two staff who rename each other at the same moment both succeed, but a second late. With
eight such requests each, the slowest took 9 s.
