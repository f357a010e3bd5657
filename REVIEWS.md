# Reviews

## 2027-01-06, of 4ed32ad (a second look at the same code)
One new bug, which the routes alone can reach. The bug in the review below is still open too.

### Bug: a large swap that has a deal can fail to close, depending on the swaps before it
- **Input.** Both cases use the swap from test/largest_swap.py. Its 500 members join in order, and
  36 register 1,000 blocks each, the next 80 register 31, and the last 384 register 30. The host
  isn't a member, and sends `POST /swaps/:id/close`. Postgres 15 has autovacuum on.
  1. *Through the routes alone.* On a new database, run and close 9 swaps with cap 1. The first 12
     of those quilters join each, and the first 6 register one block. Wait until autovacuum has
     analyzed `block`, which takes up to a minute. Then fill the large swap, with cap 18, and close
     it straight away. Filling it took 18 s.
  2. *With fresh statistics.* The database has 5,000 open swaps. The first 30 of those quilters are
     in each, and the first 2 have one block. I loaded these by SQL, with the triggers on. Fill the
     large swap through the routes, with cap 21, run `analyze`, and close it.
- **Right answer.** 200, with the blocks dealt. The preview says `has_deal`, with a `least_cap` of
  18. SPEC.md says that if a deal exists the service has to find it, and so do rules 4 and 8 in
  NOTES.md. README.md says that this swap closes in 3 to 4 seconds, and tests that on stale
  statistics.
- **What it did.** After 31 s it answered 503, "it may have been done, so check before you try
  again". The swap stayed open with nothing dealt, so no data was lost. The log says that Postgres
  didn't answer `commit` in time.
  1. Two closes in a row failed. Autovacuum had run again by the third, which took 4 to 5 s. I saw
     that twice, once with nothing else running.
  2. It never closed. All four tries failed, including after `vacuum analyze`, a restart of the
     server, and raising the cap to 1,000. With 3,000 earlier swaps of 60 members and 3 blocks, both
     of two tries failed.
- **How often.** Most histories are fine. Of 40 random ones, each followed by a swap of about 50,000
  blocks, one got the 503, one took 15 s, and the rest took 2 to 5 s. In every slow case, the
  earlier swaps had more members than blocks. Case 1 didn't fail with 26 swaps of 8 members and 2
  blocks, or 6 of 30 and 10, so keep to its numbers.

### What else I tried, with nothing found
- After those 40 histories: joining, registering, checking in, removing a member, previewing, and
  reading members, blocks and envelopes. None took over about a second.
- Two copies of the server on one database: the same key at both at once, a race for an account's
  last three swaps, paging while blocks were withdrawn, and 5,000 previews during check-ins.
- 150 small swaps on two copies, with their database connections ended several times a second, and
  each 503 retried under its key. Nothing was added twice, and every deal was fair.
- A dump and restore, which kept those envelopes and the triggers.
- Repeats after a token was replaced, a block withdrawn or a member removed. Odd methods, `limit`s
  and spellings of `without_expected`, and 3,000 wrong tokens.
- 48 stalled uploads to a swap, which didn't delay its close, and 40 large replies left unread.
- Variety at a loose cap, and another search for batches that are slow to deal, which also varied
  the members' order. Its worst with a deal closed in 4 s, and its worst without was refused in 0.2.

I have nothing to add to the list below for the owner, and didn't check README.md's "Proved" again.

## 2027-01-06, of dcd0002 (renaming)
One bug, which takes a direct write to the database. I found none through the routes alone.

### Bug: another program can add a member and an envelope to a closed swap
- **Input.** Ann and Bo register one block each in a swap with cap 1, and the host closes it. Cy has
  an account, and never joined. As the app's own database user, with the swap's id and Cy's, run
  `insert into name_at_close values (SWAP, CY, 'Cy')`.
- **Right answer.** The insert is refused, as one into `member` is, and the swap still has just Ann
  and Bo. Rule 5 in NOTES.md says that a closed swap's members and envelopes never change. README.md
  says that the database keeps its members from changing "for other programs' writes too".
- **What it did.** The insert was committed. `GET /swaps/SWAP/members` went from Ann and Bo to Ann,
  Bo and Cy. The envelopes gained an empty one for Cy, and `GET /swaps/SWAP/envelopes/CY` went from
  404 to 200. Deleting the row is refused, so she stays. An id with no account, 999999, was added in
  the same way. Ann and Bo each still had one block.

### What I tried
All on the running program, with Postgres 15.
- Odd names, descriptions, ids, caps, cursors and JSON, and repeats under an `Idempotency-Key`, with
  replies on both sides of 1 MiB. A stranger, staff and no token on the routes of an open swap and a
  closed one. A token replaced while a rename's body was still arriving.
- 34,000 random requests from 12 threads, with renames and check-ins racing closes. None got a 5xx,
  and all 44 swaps that closed had fair envelopes, which never changed.
- Killing the server during the largest close, which left the swap open with nothing dealt. Upgrading
  from the build before renaming, which kept a closed swap's envelopes.
- Direct writes to a closed swap's cap, members, statuses, allocations and names. All but the one
  above were refused.
- A search for batch sizes that are slow to deal or preview, on a copy of the algorithm. Its two
  worst swaps, and one of 50,000 blocks, ran under several states of Postgres's statistics. With
  three or four servers sharing the machine, closes took 3 to 8 s, and previews at most 0.1 s.

### For the owner to decide
README.md or NOTES.md names each of these. I tried them, and they could hurt a user.
1. **A name can't be corrected once there are envelopes to see.** They're only shown after the close,
   which fixes their names. Close a swap with Ann in it, and rename her `Anne`: she gets 200, and her
   envelope still says `Ann`. The ticket wants the new name on envelopes, and rule 5 says that they
   never change. Which should win?
2. **A rename during a close can show, and then be lost from that swap.** In the last 0.7 s or so of
   the largest close, renames got 200 and showed in the open swap's member list. The envelopes then
   had an earlier name, for good.
3. **Any account can keep a swap from closing.** Ann and Bo send one block each. Cy joins and
   registers nine, and does so again after the host removes her. Closing gets `no_deal`. Should a
   host be able to bar someone?
4. **A swap can be closed for good with nothing dealt.** If no block has been checked in, the preview
   says `has_deal`, and `?without_expected=true` closes the swap. Checking in then gets
   `swap_closed`, so everyone has to join and register again in a new one.
5. **Changing ADMIN_TOKEN doesn't shut out someone who had it.** A token that was issued to account 1
   beforehand still added a staff account afterward. Staff can also issue themselves anyone's token.
6. **A few callers can slow or burden the service for all.** While four members' requests waited
   behind the largest close, a read of another swap took 2.7 s. And one account added 43 MB of kept
   replies in 4 s, by sending the same check-in under new keys.

Also seen: two staff who rename each other at the same moment both succeed, but a second late. With
eight such requests each, the slowest took 9 s.
