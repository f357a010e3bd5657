// Adding accounts, and issuing their tokens.
import server/scenarios { anonymous }
import /src/main { with_server }
import ./helpers/setup { add_quilter, admin }

with main

test "only staff hand out tokens, and a new token ends the last one" {
  with_server(() => {
    ann = add_quilter("ann")
    expect anonymous().post("/swaps", `{"name":"Stars","cap":1}`).status() == 401
    expect ann.issue_token(ann.id).status() == 403
    expect ann.add_swap(1).status() == 201
    expect admin().issue_token(ann.id).status() == 201
    expect ann.add_swap(1).status() == 401
  })
}
