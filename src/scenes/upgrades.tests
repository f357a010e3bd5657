// Starting on a database that an older build left.
import sql
import /src/database
import /src/main { with_server_after }
import ./helpers/direct { is_committed }
import ./helpers/fairness { expect_fair_envelopes }
import ./helpers/setup { admin, with_new_token }

with main

// An older build's rows: Ann and Bo are in two swaps, and the first is closed.
const old_rows: Sql = """
  insert into account (name, role) values ('ann', 'quilter'), ('bo', 'quilter');
  insert into swap (host_id, name, cap) values (1, 'Closed', 1), (1, 'Open', 1);
  insert into member values (1, 2), (1, 3), (2, 2), (2, 3);
  insert into block (swap_id, maker_id, description)
  values (1, 2, 'Star'), (1, 3, 'Star'), (2, 2, 'Star'), (2, 3, 'Star')
  """

const old_deal: Sql = """
  with dealt as (insert into allocation values (1, 1, 2, 3), (2, 1, 3, 2))
  update swap set closed_at = now() where id = 1
  """

test "swaps from before check-in have every block arrived, and a closed one keeps its deal" {
  with_server_after(database.steps_before_check_in, [old_rows, old_deal], () => {
    host = admin()
    expect host.client.get("/swaps/1/envelopes/2").int_at("blocks.0.id") == 2
    for swap in [1, 2] {
      expect host.sees_open(swap) == (swap == 2)
      expect host.statuses(swap) == ["arrived", "arrived"]
      expect host.close(swap).json_at("check_in") == "false"
      expect_fair_envelopes(host, swap)
    }
  })
}

test "a swap from before renaming keeps the names that it closed with" {
  with_server_after(database.steps_before_renaming, [old_rows, old_deal], () => {
    host = admin()
    expect host.rename(2, "Anne").status() == 200
    expect host.member_names(1) == ["ann", "bo"] and host.member_names(2) == ["Anne", "bo"]
    expect host.close(1).status() == 200 and host.close(2).status() == 200

    expect host.rename(3, "Beau").status() == 200
    expect host.labels(1) == [("ann", ["bo"]), ("bo", ["ann"])]
    expect host.labels(2) == [("Anne", ["bo"]), ("bo", ["Anne"])]
  })
}

// An older build took these names for Cy, who's account 4 and in neither swap, and for no account.
const old_deal_with_strays: Sql = """
  with cy as (insert into account (name, role) values ('cy', 'quilter')),
    dealt as (insert into allocation values (1, 1, 2, 3), (2, 1, 3, 2)),
    named as (
      insert into name_at_close
      values (1, 2, 'Ann'), (1, 3, 'Bo'), (1, 4, 'Cy'), (1, 999999, 'Cy'), (2, 4, 'Cy'))
  update swap set closed_at = now() where id = 1
  """

test "an upgrade removes the saved names of those who never joined, and no others" {
  with_server_after(database.steps_allowing_stray_names, [old_rows, old_deal_with_strays], () => {
    (host, cy) = (admin(), with_new_token("cy", 4))
    expect host.labels(1) == [("Ann", ["Bo"]), ("Bo", ["Ann"])]
    expect host.envelope_ids(1) == [([2], []), ([1], [])]

    expect cy.join(2).status() == 204 and host.close(2).status() == 200
    expect host.labels(2) == [("ann", ["bo"]), ("bo", ["ann"]), ("cy", [])]
    expect not is_committed(["update name_at_close set name = 'x'"])
  })
}
