"""What the scripts share. It starts the built program, fills swaps, and times each call."""
import collections
import contextlib
import itertools
import json
import os
import re
import secrets
import subprocess
import time
import urllib.error
import urllib.request

ADMIN = secrets.token_hex(16)
LONGEST_NAME = "\U0001f9f5" * 100
LONGEST_DESCRIPTION = "\U0001f9f5" * 200
TABLES = ["account", "swap", "member", "block", "allocation", "name_at_close"]

UNEVEN = [1000] * 36 + [31] * 80 + [30] * 384  # 500 members and 50,000 blocks

# The 36 large batches put 14,000 blocks in the small envelopes, and need room for 22,000 in each
# other's, where there are 36 * 35 shares.
UNEVEN_LEAST_CAP = 18

slowest = collections.defaultdict(float)
schemas = (f"scene_{os.getpid()}_{number}" for number in itertools.count())


def call(token, method, path, body=None, status=200):
    """Returns the reply's JSON. `status` is the one that's expected, or a range of them."""
    request = urllib.request.Request(
        os.environ["URL"] + path,
        method=method,
        data=None if body is None else json.dumps(body).encode(),
        headers={"Authorization": f"Bearer {token}", "Content-Type": "application/json"},
    )
    began = time.monotonic()
    try:
        reply = urllib.request.urlopen(request, timeout=60)
    except urllib.error.HTTPError as refusal:
        reply = refusal
    text = reply.read()
    route = method + " " + re.sub(r"\d+", ":id", path.split("?")[0])
    slowest[route] = max(slowest[route], time.monotonic() - began)
    expected = status if isinstance(status, range) else [status]
    assert reply.status in expected, (method, path, reply.status, text[:300])
    return json.loads(text) if text else None


def every_item(token, path):
    page = call(token, "GET", path)
    yield from page["items"]
    while page.get("next"):
        page = call(token, "GET", f"{path}?after={page['next']}")
        yield from page["items"]


def psql(statement):
    command = ["psql", os.environ["DATABASE_URL"], "-qAtc", statement]
    return subprocess.check_output(command, text=True).strip()


def new_token(account):
    return call(ADMIN, "POST", f"/accounts/{account}/token", status=201)["token"]


def add_quilter(name, role="quilter"):
    account = call(ADMIN, "POST", "/accounts", {"name": name, "role": role}, 201)["id"]
    return account, new_token(account)


def add_swap(host, cap, **more):
    body = {"name": "Stars", "cap": cap, **more}
    return "/swaps/%d" % call(host, "POST", "/swaps", body, 201)["id"]


def take_part(token, swap, descriptions):
    """Joins the swap and registers these blocks, if there are any. It returns their ids."""
    call(token, "POST", f"{swap}/members", status=204)
    if not descriptions:
        return []
    added = call(token, "POST", f"{swap}/blocks", {"descriptions": descriptions}, 201)
    return [block["id"] for block in added["blocks"]]


def add_wordy_member(swap, count):
    """Adds a quilter who takes part with the longest name and descriptions that are allowed."""
    account, token = add_quilter(LONGEST_NAME)
    return account, token, take_part(token, swap, [LONGEST_DESCRIPTION] * count)


def fill_swap(host, cap, quilters, sent):
    """Adds a swap that the first of the quilters join in order, with a batch for each of `sent`."""
    swap = add_swap(host, cap)
    for (_, token), count in zip(quilters, sent):
        take_part(token, swap, ["Star"] * count)
    return swap


def load_swaps(count, host_id, cap, member_ids, sent):
    """Like `fill_swap`, but writes that many straight to the database. It returns the last."""
    batches = f"unnest(array{member_ids[:len(sent)]}, array{sent}) batch (maker_id, size)"
    return "/swaps/" + psql(f"""
        with added as (
          insert into swap (host_id, name, cap)
          select {host_id}, 'Stars', {cap} from generate_series(1, {count}) returning id),
        joined as (insert into member select id, maker_id from added, {batches} order by 1, 2),
        registered as (
          insert into block (swap_id, maker_id, description)
          select id, maker_id, 'Star' from added, {batches}, generate_series(1, size) order by 1, 2)
        select max(id) from added""")


def close_in_time(host, swap):
    began = time.monotonic()
    reply = call(host, "POST", f"{swap}/close")
    seconds = time.monotonic() - began
    print(f"{seconds:6.2f} s  to close", flush=True)
    assert seconds < 10, f"closing took {seconds:.1f} s"
    return reply


def stored_batches(swap, member_ids, sent):
    """Reads the ids of each member's blocks from the database, and expects as many as they sent."""
    batches = {member_id: [] for member_id in member_ids[:len(sent)]}
    swap_id = swap.split("/")[-1]
    for row in psql(f"select maker_id, id from block where swap_id = {swap_id}").split():
        maker_id, block_id = map(int, row.split("|"))
        batches[maker_id].append(block_id)
    assert [len(block_ids) for block_ids in batches.values()] == sent
    return batches


def expect_fair(envelopes, cap, batches):
    """`batches` has the ids of each member's arrived blocks, by the member's id."""
    assert [envelope["member"]["id"] for envelope in envelopes] == sorted(batches)

    # Each block is dealt once, and credited to its maker.
    dealt = [(b["maker_id"], b["id"]) for envelope in envelopes for b in envelope["blocks"]]
    sent = [(maker_id, block_id) for maker_id, ids in batches.items() for block_id in ids]
    assert sorted(dealt) == sorted(sent)

    for envelope in envelopes:
        owner_id = envelope["member"]["id"]
        makers = collections.Counter(block["maker_id"] for block in envelope["blocks"])
        assert len(envelope["blocks"]) == len(batches[owner_id])
        assert owner_id not in makers and all(count <= cap for count in makers.values())


def wait_until_up(server):
    deadline = time.monotonic() + 60
    while True:
        try:
            return urllib.request.urlopen(os.environ["URL"] + "/healthz", timeout=5).close()
        except OSError:
            assert server.poll() is None and time.monotonic() < deadline, "the server didn't start"
            time.sleep(0.1)


@contextlib.contextmanager
def new_server():
    """Runs the program in a new schema, so with no rows, statistics or cached plans."""
    schema, url = next(schemas), os.environ["DATABASE_URL"]
    psql(f"create schema {schema}")
    os.environ["PGOPTIONS"] = f"-c search_path={schema}"  # for psql
    url += f"{'&' if '?' in url else '?'}schema={schema}&application_name={schema}"
    settings = {**os.environ, "ADMIN_TOKEN": ADMIN, "DATABASE_URL": url}
    server = subprocess.Popen([os.environ["PROGRAM"]], env=settings)
    try:
        wait_until_up(server)
        yield
    finally:
        server.terminate()
        server.wait()

    # Until its connections have ended, Postgres's counters may lack some of what it did.
    deadline = time.monotonic() + 60
    while psql(f"select pid from pg_stat_activity where application_name = '{schema}'"):
        assert time.monotonic() < deadline, "the server's connections didn't end"
        time.sleep(0.1)


def stop_autovacuum():
    """Otherwise it may refresh the statistics partway through a run, and hide a bad plan."""
    for table in TABLES:
        psql(f"alter table {table} set (autovacuum_enabled = false)")


def make_statistics_stale():
    """Leaves Postgres with statistics, and cached plans, that know nothing of a large swap.

    The statistics count one small swap. The others are there because Postgres only keeps a plan
    once it has run the statement several times."""
    stop_autovacuum()
    quilters = [add_quilter("early") for _ in range(10)]
    _, host = quilters[0]
    for number in range(10):
        swap = fill_swap(host, 1, quilters, [3] * 10)
        call(host, "POST", f"{swap}/close")
        call(host, "GET", f"{swap}/envelopes")
        if number == 0:
            psql("analyze")


def run_on_stale_statistics(scenes, limits):
    """Runs the scenes on one new server, and fails if a route takes its limit of seconds."""
    try:
        with new_server():
            make_statistics_stale()
            for scene in scenes:
                scene()
        counted = psql("select reltuples from pg_class where oid = 'block'::regclass")
        assert counted == "30", f"the statistics weren't stale, since they count {counted} blocks"
        for route, limit in limits.items():
            assert 0 < slowest[route] < limit, (route, slowest[route])
    finally:
        for route, seconds in sorted(slowest.items()):
            print(f"{seconds:6.2f} s  {route}")
