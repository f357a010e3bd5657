// Renaming an account, and which name each swap then shows.
import json
import sql
import tasks
import server/scenarios { anonymous, wait }
import server/test_db
import /src/main { with_server }
import ./helpers/direct { hold_lock, stored_accounts }
import ./helpers/setup { Gathering, add_member, add_quilter, admin, gather }

with main

test "a quilter renames herself, and keeps her token and her role" {
  with_server(() => {
    ann = add_quilter("Ann")
    for _ in 0..2 {
      renamed = ann.rename(ann.id, "Anne")
      expect renamed.status() == 200
      expect renamed.body == json.object().int("id", ann.id).text("name", "Anne").finish()
    }

    expect ann.client.get("/swaps").status() == 200
    expect ann.add_account("New", "quilter").status() == 403
  })
}

test "a new name is in the member list, and then on the envelopes" {
  with_server(() => {
    Gathering { swap, host, members } = gather(1, [1, 1])
    (ann, bo) = (members[0], members[1])
    expect ann.rename(ann.id, "Anne").status() == 200
    expect host.member_names(swap) == ["Anne", "Bo"] and host.counts(swap) == [(1, 0, 0), (1, 0, 0)]

    expect host.close(swap).status() == 200
    expect host.labels(swap) == [("Anne", ["Bo"]), ("Bo", ["Anne"])]
    expect host.envelope_ids(swap) == [(bo.block_ids(swap), []), (ann.block_ids(swap), [])]
  })
}

test "staff rename any account, and the name shows in each of its open swaps" {
  is_admin = each(true, false)
  with_server(() => {
    Gathering { swap, host, members } = gather(1, [0])
    (ann, other) = (members[0], host.add_swap(1).int_at("id"))
    _ = ann.join(other)
    clerk = if is_admin { admin() } else { add_quilter("clerk", "staff") }
    renamed = clerk.rename(ann.id, "Anne")
    expect renamed.status() == 200 and renamed.int_at("id") == ann.id
    expect ann.member_names(swap) == ["Anne"] and ann.member_names(other) == ["Anne"]

    expect ann.rename(ann.id, "Ann").status() == 200
    expect ann.member_names(swap) == ["Ann"] and ann.member_names(other) == ["Ann"]
  })
}

test "nobody else renames a quilter, or learns whether an account exists" {
  with_server(() => {
    Gathering { swap, host, members } = gather(1, [0, 0])
    (ann, bo, before) = (members[0], members[1], stored_accounts())
    refused = bo.rename(ann.id, "Anne")
    for reply in [
      refused,
      host.rename(ann.id, "Anne"),
      bo.rename(999999, "Anne"),
      bo.rename(ann.id, ""),
    ] {
      expect reply.status() == 403 and reply.body == refused.body
    }

    expect anonymous().put("/accounts/{ann.id}/name", `{"name":"Anne"}`).status() == 401
    expect admin().rename(999999, "Anne").status() == 404
    expect host.member_names(swap) == ["Ann", "Bo"] and stored_accounts() == before
  })
}

test "a new name has 1 to 100 characters, and comes with no other field" {
  with_server(() => {
    Gathering { swap, host, members } = gather(1, [0])
    (ann, before) = (members[0], stored_accounts())
    for name in ["", "x".repeat(101), "a\0b"] { expect ann.rename(ann.id, name).status() == 400 }
    for body in [`{}`, `{"name":null}`, `{"name": "Anne", "role": "staff"}`] {
      expect ann.client.put("/accounts/{ann.id}/name", body).status() == 400
    }

    expect host.member_names(swap) == ["Ann"] and stored_accounts() == before
    for name in ["é".repeat(100), "A"] {
      expect ann.rename(ann.id, name).status() == 200 and host.member_names(swap) == [name]
    }
  })
}

test "two makers with the same name are still told apart" {
  with_server(() => {
    Gathering { swap, host, members } = gather(1, [2, 2, 2])
    (ann, bo, cy) = (members[0], members[1], members[2])
    expect cy.rename(cy.id, "Ann").status() == 200 and host.close(swap).status() == 200
    expect host.labels(swap)[1] == ("Bo", ["Ann", "Ann"])
    envelope = host.client.get("/swaps/{swap}/envelopes/{bo.id}")
    expect [0, 1].map(at => envelope.int_at("blocks.{at}.maker_id")) == [ann.id, cy.id]
  })
}

test "a rename leaves a closed swap as it was, and reaches one that closes later" {
  with_server(() => {
    Gathering { swap, host, members } = gather(1, [1, 1])
    (ann, later) = (members[0], host.add_swap(1).int_at("id"))
    for member in members { _ = (member.join(later), member.register(later, ["Star"])) }
    expect host.close(swap).status() == 200
    paths = ["members", "envelopes", "envelopes/{ann.id}", "envelopes/{members[1].id}"]
    before = paths.map(path => host.client.get("/swaps/{swap}/{path}").body)

    expect ann.rename(ann.id, "Anne").status() == 200
    expect host.close(swap).status() == 200 and host.close(later).status() == 200
    expect paths.map(path => host.client.get("/swaps/{swap}/{path}").body) == before
    expect host.labels(swap) == [("Ann", ["Bo"]), ("Bo", ["Ann"])]
    expect host.labels(later) == [("Anne", ["Bo"]), ("Bo", ["Anne"])]
  })
}

// ## Races and retries

test "a rename that races a close is on all of the envelopes or none, for good" {
  set_time_limit(120s)
  closing_at = each(0, 1)
  with_server(() => {
    Gathering { swap, host, members } = gather(1, [1, 1])
    ann = members[0]
    seen = simulate(only: [], () => tasks.map_index(2, at => {
      if at != closing_at {
        expect ann.rename(ann.id, "Anne").status() == 200
        return none
      }

      expect host.close(swap).status() == 200
      some(host.labels(swap))
    }))

    name = host.member_names(swap)[0]
    expect name == "Ann" or name == "Anne"
    expect host.labels(swap) == [(name, ["Bo"]), ("Bo", [name])]
    expect seen[closing_at] == some(host.labels(swap))
  })
}

// Each of these holds up a close at one of the tables that it writes. st_rule_turns belongs to
// server/db_rules, which writes to it as it checks the rules, so that one holds up the commit.
fn stalls() -> List<sql.Statement> {
  [
    "lock table allocation in share mode",
    "lock table name_at_close in share mode",
    "lock table swap in share mode",
    "lock table st_rule_turns in share mode",
  ]
}

test "a swap never goes back to an earlier name, wherever in its close the renames fall" {
  set_time_limit(5m)
  (stall_at, renamer_at) = (each(0..stalls().size), each(0..4))
  with_server(() => {
    // Ann's names count up from 0, so that an earlier one sorts first.
    (ann, host) = (add_quilter("0"), add_quilter("host", "staff"))
    swap = host.add_swap(1).int_at("id")
    _ = (ann.join(swap), ann.register(swap, ["Star"]), add_member(swap, "Bo", 1))
    renamer = [ann, host, admin(), add_quilter("clerk", "staff")][renamer_at]
    seen = tasks.map_index(3, step => {
      wait(1s * step)
      var names = List<Text>()
      match step {
        0 => hold_lock(stalls()[stall_at], 4s)
        1 => expect host.close(swap).status() == 200
        else => for number in 1..=5 {
          expect renamer.rename(ann.id, "{number}").status() == 200
          names.push(host.member_names(swap)[0])
          wait(1s)
        }
      }

      names
    })[2]

    name = host.member_names(swap)[0]
    expect seen + [name] == (seen + [name]).sorted()
    expect host.labels(swap) == [(name, ["Bo"]), ("Bo", [name])]
  })
}

test "two staff can rename each other at once" {
  set_time_limit(120s)
  with_server(() => {
    clerks = [add_quilter("one", "staff"), add_quilter("two", "staff")]
    statuses = simulate(only: [], () => tasks.map_index(2, at => {
      clerks[at].rename(clerks[1 - at].id, "by {at}").status()
    }))

    expect statuses == [200, 200]
    expect test_db.rows("select name from account order by id") == [["admin"], ["by 1"], ["by 0"]]
  })
}

test "a retried rename doesn't undo a later one" {
  with_server(() => {
    Gathering { swap, host, members } = gather(1, [0])
    ann = members[0]
    retrier = ann.with_idempotency_key("k")
    first = retrier.rename(ann.id, "Anne")
    expect first.status() == 200 and admin().rename(ann.id, "Anna").status() == 200
    expect retrier.rename(ann.id, "Anne").body == first.body and host.member_names(swap) == ["Anna"]
  })
}
