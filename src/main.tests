// These tests run the real server beside an empty database, on a simulated network and clock.
import json
import keys { FakeKeys }
import tasks
import server/db { Schema }
import server/scenarios {
  Reply, TestClient, anonymous, as_user, becomes_true, day, kill, start, wait,
}
import server/test_db

with scenarios

const admin_token: Str = "the admin's token for tests"

// The test database accepts any client, so its password is empty.
with Keys, KeyChecks =
  FakeKeys.with_keys([("DATABASE_URL", "".bytes), ("ADMIN_TOKEN", admin_token.bytes)])

fn with_server(scene: fn()) { test_db.run(main, database.Migrations.steps, scene) }

fn with_token(name: Str, token: Str) -> TestClient {
  as_user(name).with_header("authorization", "Bearer {token}")
}

fn admin() -> TestClient { with_token("admin", admin_token) }

data Quilter { id: Int, client: TestClient }

fn add_quilter(name: Str) -> Quilter {
  body = json.object().text("name", name).text("role", "quilter").finish()
  id = admin().post("/accounts", body).int_at("id")
  token = admin().post("/accounts/{id}/token", "").text_at("token")
  Quilter { id, client: with_token(name, token) }
}

fn Quilter.add_swap(self, cap: Int, name: Str = "Stars") -> Reply {
  @client.post("/swaps", json.object().text("name", name).int("cap", cap).finish())
}

fn Quilter.set_cap(self, swap: Int, cap: Int) -> Reply {
  @client.put("/swaps/{swap}/cap", json.object().int("cap", cap).finish())
}

fn Quilter.join(self, swap: Int) -> Reply { @client.post("/swaps/{swap}/members", "") }

fn Quilter.remove(self, swap: Int, member: Quilter) -> Reply {
  @client.delete("/swaps/{swap}/members/{member.id}")
}

// ## Accounts and swaps

test "only staff hand out tokens, and a new token ends the last one" {
  with_server(() => {
    ann = add_quilter("ann")
    expect anonymous().post("/swaps", `{"name":"Stars","cap":1}`).status() == 401
    expect ann.client.post("/accounts/{ann.id}/token", "").status() == 403
    expect ann.add_swap(1).status() == 201
    expect admin().post("/accounts/{ann.id}/token", "").status() == 201
    expect ann.add_swap(1).status() == 401
  })
}

test "a new swap is open, and has a name and a cap of at least 1" {
  with_server(() => {
    ann = add_quilter("ann")
    expect ann.add_swap(2).body == `{"id":1,"host_id":2,"name":"Stars","cap":2,"closed_at":null}`
    for cap in [0, -1] { expect ann.add_swap(cap).status() == 400 }
    for name in ["", "x".repeat(201), "a\0b"] { expect ann.add_swap(1, name).status() == 400 }
  })
}

test "anyone who's signed in sees a swap, but only its host changes the cap" {
  with_server(() => {
    (ann, bo) = (add_quilter("ann"), add_quilter("bo"))
    (swap, other) = (ann.add_swap(2).int_at("id"), ann.add_swap(5).int_at("id"))
    expect bo.set_cap(swap, 9).status() == 403 and ann.set_cap(swap, 0).status() == 400
    expect bo.client.get("/swaps/{swap}").int_at("cap") == 2
    expect ann.set_cap(swap, 3).int_at("cap") == 3
    expect bo.client.get("/swaps").int_at("items.0.cap") == 3
    expect bo.client.get("/swaps/{other}").int_at("cap") == 5
    expect ann.set_cap(99, 3).status() == 404 and bo.client.get("/swaps/99").status() == 404
    expect anonymous().get("/swaps").status() == 401
  })
}

// ## Members

test "joining twice is joining once, and only the host and members see who's in" {
  with_server(() => {
    (host, ann, bo) = (add_quilter("host"), add_quilter("ann"), add_quilter("bo"))
    (swap, other) = (host.add_swap(1).int_at("id"), host.add_swap(1).int_at("id"))
    expect ann.join(swap).status() == 204 and ann.join(swap).status() == 204
    expect bo.join(other).status() == 204 and bo.join(99).status() == 404
    for viewer in [host, ann] {
      members = viewer.client.get("/swaps/{swap}/members")
      expect members.int_at("items.size") == 1 and members.text_at("items.0.name") == "ann"
    }

    expect bo.client.get("/swaps/{swap}/members").status() == 403
  })
}

test "a member may leave, and only the host removes someone else" {
  with_server(() => {
    (host, ann, bo) = (add_quilter("host"), add_quilter("ann"), add_quilter("bo"))
    (swap, other) = (host.add_swap(1).int_at("id"), bo.add_swap(1).int_at("id"))
    _ = (ann.join(swap), bo.join(swap), ann.join(other))
    expect bo.remove(swap, ann).status() == 403
    expect bo.remove(swap, bo).status() == 204 and host.remove(swap, ann).status() == 204
    expect host.remove(swap, ann).status() == 404
    expect host.client.get("/swaps/{swap}/members").int_at("items.size") == 0
    expect bo.client.get("/swaps/{other}/members").int_at("items.size") == 1
  })
}
