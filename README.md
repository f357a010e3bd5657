# Quilt Block Swap Exchange

A quilt block is one sewn square of a quilt. In a block swap, each quilter mails blocks to an
organizer, and gets back an envelope of other people's work. This HTTP service keeps track of the
blocks, and works out what goes in each envelope. Everyone gets back as many as they sent, none of
their own, and no more from one maker than the swap's *cap*. If that can't be done, it says so, and
the swap stays open.

- The **host** is whoever starts a swap. They set its cap, check blocks in as the mail comes, close
  it, and pack the envelopes. Only the host can look up what goes in each.
- A **member** is someone who has joined a swap, and can register blocks in it. The host may join
  too.
- **Staff** run the service. They add accounts, correct names, and hand out the tokens that people
  sign in with. They have no special rights in a swap. Account 1 is staff, and signs in with the
  ADMIN_TOKEN that you start the service with.

## Running a swap
You need Stet, Postgres 14 or later, and curl. This starts the service at http://127.0.0.1:8080, on
a development database:

    stet build
    export ADMIN_TOKEN=$(openssl rand -hex 16)
    kit/bin/with-database tmp/main &

Wait until it says `ready`. Then, in the same shell, add accounts for Ann and Bo, and get their
tokens. The ids here are the ones that a new database gives.

    api() { curl -s -H "Authorization: Bearer $1" -X "$2" "127.0.0.1:8080$3" ${4:+--json} ${4:+"$4"}; echo; }
    api $ADMIN_TOKEN POST /accounts '{"name": "Ann", "role": "quilter"}'
    api $ADMIN_TOKEN POST /accounts '{"name": "Bo", "role": "quilter"}'
    ann=$(api $ADMIN_TOKEN POST /accounts/2/token | cut -d'"' -f4)
    bo=$(api $ADMIN_TOKEN POST /accounts/3/token | cut -d'"' -f4)

Ann hosts a swap. They both join it, and register two blocks each. At a cap of 1 it can't close, so
she asks for a preview, raises the cap, and closes it.

    api $ann POST /swaps '{"name": "Winter stars", "cap": 1}'
    api $ann POST /swaps/1/members
    api $bo POST /swaps/1/members
    api $ann POST /swaps/1/blocks '{"descriptions": ["Ohio Star", "Sawtooth Star"]}'
    api $bo POST /swaps/1/blocks '{"descriptions": ["Friendship Star", "Lone Star"]}'
    api $ann POST /swaps/1/close    # 409, since each would need two blocks from the other
    api $ann GET /swaps/1/preview   # Raise the cap to 2, or set aside blocks 2 and 4
    api $ann PUT /swaps/1/cap '{"cap": 2}'
    api $ann POST /swaps/1/close
    api $ann GET /swaps/1/envelopes/2

The last line shows Ann's envelope, which is spaced out here. It has Bo's two blocks. `returned`
would have any of her own that the host had set aside.

    {
      "member": {"id": 2, "name": "Ann", "blocks_sent": 2, "blocks_expected": 0, "blocks_set_aside": 0},
      "blocks": [
        {"id": 3, "description": "Friendship Star", "status": "arrived",
          "maker_id": 3, "maker_name": "Bo", "recipient_id": 2},
        {"id": 4, "description": "Lone Star", "status": "arrived",
          "maker_id": 3, "maker_name": "Bo", "recipient_id": 2}
      ],
      "returned": []
    }

In that swap, a block counts as sent once it's registered. To count only those that really come,
start a swap with `"check_in": true`, and check each one in when it does.

## Routes
Each route takes a bearer token, so "anyone" means anyone with an account. A member's id is their
account's.

| Route | Who | What it does |
|-|-|-|
| `POST /accounts` | Staff | Adds an account: `name`, and a `role` of `quilter` or `staff` |
| `PUT /accounts/:id/name` | Staff, that account | Changes its `name` |
| `POST /accounts/:id/token` | Staff | Gives it a token, and ends the last one that it was given |
| `POST /swaps` | Anyone | Starts a swap, as its host: `name`, `cap`, and optionally `check_in` |
| `GET /swaps`, `GET /swaps/:id` | Anyone | Shows swaps. An open one's `closed_at` is null |
| `PUT /swaps/:id/cap` | Host | Changes the `cap` |
| `POST /swaps/:id/members` | Anyone | Joins. The host has to join too, to send blocks |
| `GET /swaps/:id/members` | Host, members | Lists the members, with `blocks_sent` (those that arrived), `blocks_expected` and `blocks_set_aside` |
| `DELETE /swaps/:id/members/:id` | Host, that member | Removes a member and their blocks |
| `POST /swaps/:id/blocks` | Members | Registers a block for each of `descriptions` |
| `GET /swaps/:id/blocks` | Host, members | Lists your own blocks, or all of them for the host, by maker and then by id |
| `DELETE /swaps/:id/blocks/:id` | Host, its maker | Withdraws a block |
| `POST /swaps/:id/check-in` | Host | Gives 1 to 1,000 `block_ids`, counting repeats, a `status`. If one isn't in the swap, nothing changes |
| `GET /swaps/:id/preview` | Host | Says how closing would go, and changes nothing |
| `POST /swaps/:id/close` | Host | Deals the arrived blocks. A repeat gets the same reply |
| `GET /swaps/:id/envelopes`, `GET /swaps/:id/envelopes/:member_id` | Host | Shows each envelope's dealt `blocks` and who made them, and its owner's set-aside blocks as `returned` |

- A block's `status` is `expected`, `arrived` or `set_aside`, which means that the host has it but
  it goes back to its maker. It starts as `expected` in a swap with `check_in`, and otherwise as
  `arrived`. Only arrived blocks count as sent.
- In a swap with `check_in`, a maker who withdraws a block that the host has, or leaves with one,
  gets 409 `blocks_held`. That never stops the host, even if the blocks are their own.
- While any block is expected, closing gets 409 `blocks_expected`, unless the host adds
  `?without_expected=true`.
- If no deal exists, closing gets 409 with the `code` `no_deal`. Its `maker_ids` names members who
  together sent more than the envelopes can take from them.
- A preview has `has_deal`, for the arrived blocks at the present cap, and `least_cap`, which is
  null if no cap would do. `waiting_for` has a `member_id` and `count` for each member with expected
  blocks. `surplus` has the fewest blocks to set aside for a deal at the present cap, as a
  `member_id` and `block_ids`. Each is taken from whoever has the most left, highest ids first.
- A new name shows at once in open swaps, and on their envelopes when they close. A swap that's
  closed keeps the names that it closed with, in its member list and on its envelopes.
- A list has `items`, and `?limit=` says how many. If there are more, pass its `next` as `?after=`.
- Send an `Idempotency-Key` header to retry a request without adding a swap or blocks twice. Each
  account has its own keys, and using one for a different request gets 409 `key_reused`.
- `GET /healthz` needs no token, and doesn't ask the database.

## Settings and upgrades
ADMIN_TOKEN has to have at least 16 bytes, or the service won't start. Set DATABASE_URL to use your
own database, HOST and PORT to listen elsewhere, and HOSTS to the names that it answers to.

A new build brings the database up to date as it starts. When you upgrade from a build without
renaming, stop that first. Once the database has been migrated, the old build can't close a swap
that has members, and won't start again. An upgrade also removes any name that another program saved
in a swap for someone who isn't its member.

## What's proved, and what isn't
### Proved
`stet prove` shows that these hold for every input. A *batch* is all of one member's arrived blocks.

**Dealing** (src/allocation.stet and src/dealer.stet), for any batches and any cap:
- Each block goes in exactly one envelope, credited to its maker. Everyone gets as many as they
  sent, none of their own, and no more than the cap from one maker.
- It says that there's no deal only if no way of filling the envelopes keeps those rules.
- The makers that it then names each have a batch, are named once, and together sent more than the
  envelopes can take from them. An envelope can take no more than its owner sent, and no more than
  the cap from each maker but its owner. A smaller group may be too much as well.
- It always finishes, and can't crash unless it runs out of stack or memory.

Dealing needs a cap of at least 1 and one batch for each maker, which are checked on every call.

**The preview** (src/forecast.stet and src/preview.stet), for any batches and any cap:
- `has_deal` is true exactly when a deal exists.
- A deal exists at `least_cap` and every higher cap, and at no lower one. If it's null, no cap would
  do.
- A deal exists once `surplus` is set aside, and none would if fewer blocks were, whoever's they are.
- Each block in `surplus` comes from the end of the largest batch that's left, or of the last such
  batch on a tie.

That the preview can't crash is only tested. So are `waiting_for`, that members and blocks are taken
in id order, and that a member with no arrived blocks makes no difference.

**Closing** (src/main.stet and src/closing.stet):
- A deal is only saved for the host of an open swap. It's exactly what dealing made of the blocks and
  the cap that were read in the same transaction.
- A close of an open swap can't succeed without trying to deal, or without saving a deal that it
  finds. If there's none, its refusal is made from the makers that dealing named.
- It only deals if no expected block was found, or the host said to go without them. It never gives
  `blocks_expected` in those cases.

That a close doesn't fail for some other reason, when a deal exists, is only tested.

**Who may do what** (src/access.stet). Each of these has a check, which is proved to allow just
this:

| To | The swap has to be | The caller has to be |
|-|-|-|
| Set the cap, check in or preview | Open | The host |
| Close | Open or closed | The host |
| See envelopes | Closed | The host |
| Join | Open | Anyone |
| Register blocks | Open | A member |
| Remove a member | Open | The host or that member. In a check-in swap, only the host if any of the member's blocks is arrived or set aside |
| Withdraw a block | Open | In a check-in swap, the host if the block is arrived or set aside. That only its maker or the host can withdraw a block is only tested |
| Rename an account | | Staff or that account, with a token that hasn't been replaced |

**What the proofs leave out.** They take what they're given on trust, so these are only tested:
- That a request is read correctly, and that the checks are told who is really calling, and whether
  they're staff.
- That each route, apart from closing, uses its check. Listing members or blocks, adding accounts and
  issuing tokens have no proved check.
- That the SQL reads, locks and writes the right rows. That includes finding the batches, who's a
  member, which blocks are expected or with the host, and whether a token has been replaced.
- That a reply shows the answer that was worked out, with the right names.

### Checked by the database on every commit
These hold for other programs' writes too, short of changing the schema or turning off its triggers.
The top of src/database.stet lists the rules by name.
- The stored envelopes keep the rules of a deal, with every arrived block and no other, and an open
  swap has none.
- A closed swap's cap, members, blocks, statuses and allocations never change, and no swap is
  deleted. It has a saved name for each member and nobody else, and those never change either. An
  open swap has none.
- A swap's `check_in` never changes, and nor does anything about a block but its status.
- No account or swap goes past the quotas in NOTES.md.

### Only tested
Tests try the rest on chosen and generated cases, so they could miss a mistake.

**The routes do what this page says.** Generated runs of requests are compared with a plain model,
which looks for a deal by brute force. Among other things, the tests show that set-aside blocks are
returned, that a check-in is all or nothing, and that a rename changes one account's name and
nothing else, or nothing at all if it's refused.

**Other people can't see or change what's yours.** Each route is called by each kind of caller, and
one swap's people can't reach another's data. Only its maker and the host can withdraw a block, and
no reply to anyone else depends on its description. No route saves a change once its token has been
replaced, though a read that's already on its way may still be answered. Staff can still give
themselves anyone's token.

**A close happens completely or not at all.** That holds through races and repeats, and through each
single fault that the simulation knows, such as a crash or a lost message. Faults in combination are
only sampled. A check-in that races a close or a withdrawal is wholly before it, or refused.

**A closed swap keeps the names that it closed with.** It does so even if a rename races the close.
A swap never goes back to an earlier name, wherever in its close a rename falls. That's only true of
the route, since another program's update of an account's name doesn't wait for a close.

**An upgrade keeps your swaps.** Those from before check-in have every block arrived, and keep their
deals. One that closed before renaming was added keeps its names.

**One caller can't hold up the rest.** Their requests can't take all of the database's connections,
and drawn bursts of changes don't deadlock. Four or more callers who wait for a busy swap can still
take all of the connections, and everyone else then waits too.

**The largest swaps are fast enough.** One of 500 members and 50,000 blocks closes in 3 to 4
seconds, and its preview takes about 0.2. The tests allow 10 seconds and 3. They fail if a page of
its members, blocks or envelopes is slow, or if earlier swaps or Postgres's stale statistics slow a
close or its envelopes. A close fails, and leaves the swap open, if the dealing alone takes over 3
seconds. The slowest batch sizes that a search could find took about 0.3 to deal and 0.1 to preview,
and drawn swaps of the largest size have to be dealt within 1.

### Running the checks
    stet prove --thorough
    stet test --thorough --scripts

The scripts in slow/ run longer histories of swaps, with autovacuum on. They take minutes, so
`stet test` leaves them out. After `stet build`, run each like this:

    DATA=tmp/slow PROGRAM=tmp/main PORT=8081 URL=http://127.0.0.1:8081 \
      kit/bin/with-database slow/six_large_swaps.py
