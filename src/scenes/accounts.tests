// Adding accounts, and issuing their tokens.
import server/scenarios { anonymous }
import /src/main { with_server }
import ./helpers/setup { add_quilter, admin, with_new_token }

with main

test "only staff hand out tokens, and a new token ends the last one" {
  with_server(() => {
    ann = add_quilter("ann")
    expect anonymous().post("/swaps", `{"name":"Stars","cap":1}`).status() == 401
    expect ann.issue_token(ann.id).status() == 403
    expect ann.add_swap(1).status() == 201
    expect admin().issue_token(ann.id).status() == 201
    expect ann.add_swap(1).status() == 401
  })
}

test "a new account has a role and a name of 1 to 100 characters, and only an account has a token" {
  with_server(() => {
    for name in ["", "x".repeat(101)] {
      expect admin().add_account(name, "quilter").status() == 400
    }

    expect admin().add_account("Ann", "host").status() == 400
    expect admin().client.post("/accounts", `{"name":"Ann"}`).status() == 400

    added = admin().add_account("é".repeat(100), "quilter")
    expect added.status() == 201 and added.int_at("id") == 2
    expect admin().issue_token(999999).status() == 404
  })
}

test "a new token for account 1 ends its last one, but not ADMIN_TOKEN" {
  with_server(() => {
    (first, second) = (with_new_token("first", 1), with_new_token("second", 1))
    expect first.add_account("Ann", "quilter").status() == 401
    expect second.add_account("Ann", "quilter").status() == 201
    expect admin().add_account("Bo", "quilter").status() == 201
  })
}
