# Quilt Block Swap Exchange

An HTTP service on Postgres that deals out quilters' swapped blocks. Everyone gets back as many as
they sent, none of their own, and no more from one maker than the host's cap.

## Running it
Postgres 14 or later has to be installed.

    stet build
    export ADMIN_TOKEN=$(openssl rand -hex 16)
    kit/bin/with-database tmp/main &

That serves http://127.0.0.1:8080 on a development database. Set DATABASE_URL to use your own, HOST
and PORT to listen elsewhere, and HOSTS to the names that it answers to. Once it says `ready`, this
runs a swap on a new database:

    api() { curl -s -H "Authorization: Bearer $1" -X "$2" "127.0.0.1:8080$3" ${4:+--json} ${4:+"$4"}; echo; }
    api $ADMIN_TOKEN POST /accounts '{"name": "Ann", "role": "quilter"}'
    api $ADMIN_TOKEN POST /accounts '{"name": "Bo", "role": "quilter"}'
    ann=$(api $ADMIN_TOKEN POST /accounts/2/token | cut -d'"' -f4)
    bo=$(api $ADMIN_TOKEN POST /accounts/3/token | cut -d'"' -f4)

    api $ann POST /swaps '{"name": "Winter stars", "cap": 1}'
    api $ann POST /swaps/1/members
    api $bo POST /swaps/1/members
    api $ann POST /swaps/1/blocks '{"descriptions": ["Ohio Star", "Sawtooth Star"]}'
    api $bo POST /swaps/1/blocks '{"descriptions": ["Friendship Star", "Lone Star"]}'
    api $ann POST /swaps/1/close    # 409, since each would need two blocks from the other
    api $ann PUT /swaps/1/cap '{"cap": 2}'
    api $ann POST /swaps/1/close
    api $ann GET /swaps/1/envelopes

## Routes
Each takes a bearer token. A member's id is their account's.

| Route | Who | What it does |
|-|-|-|
| `POST /accounts` | Staff | Adds an account: `name`, and a `role` of `quilter` or `staff` |
| `POST /accounts/:id/token` | Staff | Gives it a token, and ends its last one |
| `POST /swaps` | Anyone | Starts a swap, as its host: `name`, `cap` |
| `GET /swaps`, `GET /swaps/:id` | Anyone | Shows swaps. An open one's `closed_at` is null |
| `PUT /swaps/:id/cap` | Host | Changes the `cap` |
| `POST /swaps/:id/members` | Anyone | Joins. The host has to join too, to send blocks |
| `GET /swaps/:id/members` | Host, members | Lists the members, and how many blocks each sent |
| `DELETE /swaps/:id/members/:id` | Host, that member | Removes a member and their blocks |
| `POST /swaps/:id/blocks` | Members | Registers a block for each of `descriptions` |
| `GET /swaps/:id/blocks` | Host, members | Lists your own blocks, or all of them for the host |
| `DELETE /swaps/:id/blocks/:id` | Host, its maker | Withdraws a block |
| `POST /swaps/:id/close` | Host | Deals the blocks. A repeat gets the same reply |
| `GET /swaps/:id/envelopes`, `GET /swaps/:id/envelopes/:member_id` | Host | Shows each envelope's blocks, and who made them |

- If no deal exists, closing gets 409 with the `code` `no_deal`. Its `maker_ids` names members who
  together sent more than the envelopes can take from them.
- A list has `items`. If there are more, pass its `next` as `?after=`.
- Send an `Idempotency-Key` header to retry a new swap or batch without adding it twice.
- `GET /healthz` needs no token.

## What's proved, and what isn't
**Proved,** for any batch sizes and any cap, of the dealer (src/dealer.stet), which decides how many
of each maker's blocks go in each envelope:
- Every block is dealt, and everyone gets as many as they sent, none of their own, and no more than
  the cap from one maker.
- It says that there's no deal only if none exists. It always finishes, and can't crash unless it
  runs out of stack or memory.

**Checked by the database on every commit:** the stored envelopes keep those same rules, an open
swap has none, and a closed swap's cap, blocks and allocations never change.

**Only tested:** counting the batches for the dealer and turning its numbers into particular blocks,
which makers a refusal names, what the routes show, who may call them, and that a close is all or
nothing through races, crashes and repeats. So is speed: the largest swap allowed, of 500 members
and 50,000 blocks, closes in about 2 seconds. A close is stopped, with the swap left open, after 10
seconds of computing. The slowest batch sizes that a search could find took under 2.
