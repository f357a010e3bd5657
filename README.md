# Quilt Block Swap Exchange

An HTTP service on Postgres that deals out quilters' swapped blocks. Everyone gets back as many as
they sent, none of their own, and no more from one maker than the host's cap. The host can check
blocks in as they come, set some aside, and preview the close.

## Running it
Postgres 14 or later has to be installed.

    stet build
    export ADMIN_TOKEN=$(openssl rand -hex 16)
    kit/bin/with-database tmp/main &

That serves http://127.0.0.1:8080 on a development database. Set DATABASE_URL to use your own, HOST
and PORT to listen elsewhere, and HOSTS to the names that it answers to. Once it says `ready`, this
runs a swap on a new database:

    api() { curl -s -H "Authorization: Bearer $1" -X "$2" "127.0.0.1:8080$3" ${4:+--json} ${4:+"$4"}; echo; }
    api $ADMIN_TOKEN POST /accounts '{"name": "Ann", "role": "quilter"}'
    api $ADMIN_TOKEN POST /accounts '{"name": "Bo", "role": "quilter"}'
    ann=$(api $ADMIN_TOKEN POST /accounts/2/token | cut -d'"' -f4)
    bo=$(api $ADMIN_TOKEN POST /accounts/3/token | cut -d'"' -f4)

    api $ann POST /swaps '{"name": "Winter stars", "cap": 1}'
    api $ann POST /swaps/1/members
    api $bo POST /swaps/1/members
    api $ann POST /swaps/1/blocks '{"descriptions": ["Ohio Star", "Sawtooth Star"]}'
    api $bo POST /swaps/1/blocks '{"descriptions": ["Friendship Star", "Lone Star"]}'
    api $ann POST /swaps/1/close    # 409, since each would need two blocks from the other
    api $ann GET /swaps/1/preview   # Raise the cap to 2, or set aside blocks 2 and 4
    api $ann PUT /swaps/1/cap '{"cap": 2}'
    api $ann POST /swaps/1/close
    api $ann GET /swaps/1/envelopes

When you upgrade from a build without renaming, stop it first. Once the new build has migrated the
database, the old one can't close a swap that has members, and won't start again. An upgrade also
removes any name that another program saved in a swap for someone who isn't its member.

## Routes
Each takes a bearer token. A member's id is their account's. Staff have no special rights in a swap.

| Route | Who | What it does |
|-|-|-|
| `POST /accounts` | Staff | Adds an account: `name`, and a `role` of `quilter` or `staff` |
| `PUT /accounts/:id/name` | Staff, that account | Changes its `name` |
| `POST /accounts/:id/token` | Staff | Gives it a token, and ends the last one that it was given |
| `POST /swaps` | Anyone | Starts a swap, as its host: `name`, `cap`, and optionally `check_in` |
| `GET /swaps`, `GET /swaps/:id` | Anyone | Shows swaps. An open one's `closed_at` is null |
| `PUT /swaps/:id/cap` | Host | Changes the `cap` |
| `POST /swaps/:id/members` | Anyone | Joins. The host has to join too, to send blocks |
| `GET /swaps/:id/members` | Host, members | Lists the members, with `blocks_sent` (those that arrived), `blocks_expected` and `blocks_set_aside` |
| `DELETE /swaps/:id/members/:id` | Host, that member | Removes a member and their blocks |
| `POST /swaps/:id/blocks` | Members | Registers a block for each of `descriptions` |
| `GET /swaps/:id/blocks` | Host, members | Lists your own blocks, or all of them for the host |
| `DELETE /swaps/:id/blocks/:id` | Host, its maker | Withdraws a block |
| `POST /swaps/:id/check-in` | Host | Gives 1 to 1,000 `block_ids`, counting repeats, a `status`. If one isn't in the swap, nothing changes |
| `GET /swaps/:id/preview` | Host | Says how closing would go, and changes nothing |
| `POST /swaps/:id/close` | Host | Deals the arrived blocks. A repeat gets the same reply |
| `GET /swaps/:id/envelopes`, `GET /swaps/:id/envelopes/:member_id` | Host | Shows each envelope's dealt `blocks` and who made them, and its owner's set-aside blocks as `returned` |

- A block's `status` is `expected`, `arrived` or `set_aside`, which means that the host has it but
  it goes back to its maker. It starts as `expected` in a swap with `check_in`, and otherwise as
  `arrived`. Only arrived blocks count as sent.
- In a swap with `check_in`, a maker who withdraws a block that the host has, or leaves with one,
  gets 409 `blocks_held`. That never stops the host, even if the blocks are their own.
- While any block is expected, closing gets 409 `blocks_expected`, unless the host adds
  `?without_expected=true`.
- If no deal exists, closing gets 409 with the `code` `no_deal`. Its `maker_ids` names members who
  together sent more than the envelopes can take from them.
- A preview has `has_deal`, for the arrived blocks at the present cap, and `least_cap`, which is
  null if no cap would do. `waiting_for` has a `member_id` and `count` for each member with expected
  blocks. `surplus` has the fewest blocks to set aside for a deal at the present cap, as a
  `member_id` and `block_ids`. Each is taken from whoever has the most left, highest ids first.
- A new name shows at once in open swaps, and on their envelopes when they close. A swap that's
  closed keeps the names that it closed with, in its member list and on its envelopes.
- A list has `items`. If there are more, pass its `next` as `?after=`.
- Send an `Idempotency-Key` header to retry a new swap or batch without adding it twice.
- `GET /healthz` needs no token, and doesn't ask the database.

## What's proved, and what isn't
### Proved
A batch here is all of one member's arrived blocks.

**Dealing** (src/allocation.stet and src/dealer.stet), for any batches and any cap:
- Each block goes in exactly one envelope, credited to its maker. Everyone gets as many as they
  sent, none of their own, and no more than the cap from one maker.
- It says that there's no deal only if no way of filling the envelopes keeps those rules.
- The makers that it then names each have a batch, are named once, and together sent more than the
  envelopes can take from them. An envelope can take no more than its owner sent, and no more than
  the cap from each maker but its owner. A smaller group may be too much as well.
- It always finishes, and can't crash unless it runs out of stack or memory.

Dealing needs a cap of at least 1 and one batch for each maker, which are checked on every call.

**The preview** (src/forecast.stet and src/preview.stet), for any batches and any cap:
- `has_deal` is true exactly when a deal exists.
- A deal exists at `least_cap` and every higher cap, and at no lower one. If it's null, no cap would
  do.
- A deal exists once `surplus` is set aside, and none would if fewer blocks were, whoever's they are.
- Each block in `surplus` comes from the end of the largest batch that's left, or of the last such
  batch on a tie.

That the preview can't crash is only tested. So are `waiting_for`, that members and blocks are taken
in id order, and that a member with no arrived blocks makes no difference.

**Closing** (src/main.stet and src/closing.stet):
- A deal is only saved for the host of an open swap. It's exactly what dealing made of the blocks and
  the cap that were read in the same transaction.
- A close of an open swap can't succeed without trying to deal, or without saving a deal that it
  finds. If there's none, its refusal is made from the makers that dealing named.
- It only deals if no expected block was found, or the host said to go without them. It never gives
  `blocks_expected` in those cases.

That a close doesn't fail for some other reason, when a deal exists, is only tested.

**Who may do what** (src/access.stet). Each of these has a check, which is proved to allow just this:

| To | The swap has to be | The caller has to be |
|-|-|-|
| Set the cap, check in or preview | Open | The host |
| Close | Open or closed | The host |
| See envelopes | Closed | The host |
| Join | Open | Anyone |
| Register blocks | Open | A member |
| Remove a member | Open | The host or that member. In a check-in swap, only the host if any of the member's blocks is arrived or set aside |
| Withdraw a block | Open | In a check-in swap, the host if the block is arrived or set aside. That only its maker or the host can withdraw a block is only tested |
| Rename an account | | Staff or that account, with a token that hasn't been replaced |

**What the proofs leave out.** They take what they're given on trust, so these are only tested:
- That a request is read correctly, and that the checks are told who is really calling, and whether
  they're staff.
- That each route, apart from closing, uses its check. Listing members or blocks, adding accounts and
  issuing tokens have no proved check.
- That the SQL reads, locks and writes the right rows. That includes finding the batches, who's a
  member, which blocks are expected or with the host, and whether a token has been replaced.
- That a reply shows the answer that was worked out, with the right names.

### Checked by the database on every commit
These hold for other programs' writes too, short of changing the schema or turning off its triggers.
- The stored envelopes keep the rules of a deal, with every arrived block and no other, and an open
  swap has none.
- A closed swap's cap, members, blocks, statuses and allocations never change, and no swap is
  deleted. It has a saved name for each member and nobody else, and those never change either. An
  open swap has none.
- A swap's `check_in` never changes, and nor does anything about a block but its status.
- The quotas in NOTES.md.

### Only tested
- What the routes do and show, including that only its maker and the host can withdraw a block,
  that set-aside blocks are returned, and that a check-in is all or nothing. Generated runs of
  requests are compared with a plain model, which looks for a deal by brute force.
- That a check-in which races a close or a withdrawal is wholly before it, or refused.
- That swaps from before check-in have every block arrived, and keep their deals.
- That a rename changes one account's name and nothing else, and nothing at all if it's refused.
- That a closed swap shows the names that it closed with, even if a rename races the close, or it
  was closed by a build without renaming.
- That a swap never goes back to an earlier name, wherever in its close a rename falls. That's for
  the route: another program's update of an account's name doesn't wait for a close.
- That changes sent at the same moment don't deadlock, on drawn bursts in test/at_once.py.
- Who may call each route, and that one swap's people can't reach another's data.
- That no route saves a change once its token has been replaced. A read that's already on its way
  may still be answered.
- That one caller's requests can't take all of the database's connections. Four or more callers who
  wait for a busy swap still can, and everyone else then waits too.
- That no reply to anyone but a block's maker and the host depends on its description. Staff can
  still give themselves anyone's token.
- That a close is all or nothing through races and repeats, and through each single fault that the
  simulation knows, such as a crash or a lost message. Faults in combination are only sampled.
- Speed. The largest swap allowed, of 500 members and 50,000 blocks, closes in 3 to 4 seconds.
  test/largest_swap.py runs one while Postgres's statistics are stale, and fails if a page of its
  members, blocks or envelopes is slow. A close fails, with the swap left open, if dealing takes
  over 3 seconds. The slowest batch sizes that a search could find took about 0.3, and drawn swaps
  of the largest size are tested against a limit of 1.
- That earlier swaps don't slow a close or its envelopes. After drawn histories, test/any_history.py
  gives the largest close 10 seconds, and limits how many rows are read for its envelopes. The
  scripts in slow/ run longer histories with autovacuum on. `stet test` leaves those out, so after
  `stet build`, run each like this:

      DATA=tmp/slow PROGRAM=tmp/main PORT=8081 URL=http://127.0.0.1:8081 \
        kit/bin/with-database slow/six_large_swaps.py
- That a preview takes under 3 seconds. Those of 50,000 blocks in test/largest_swap.py and
  test/largest_check_in.py take about 0.2, and the slowest batch sizes that a search could find took
  0.1 to work out.
