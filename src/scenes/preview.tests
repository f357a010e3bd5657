// Previewing a close.
import json
import server/test_db
import /src/main { with_server }
import ./helpers/client { Quilter }
import ./helpers/fairness { expect_fair_envelopes }
import ./helpers/replies { Extra, Previewed, Waiting, is_conflict }
import ./helpers/setup { Gathering, add_quilter, gather }

with main

fn expect_preview(host: Quilter, swap: Int, wanted: Previewed) {
  reply = host.preview(swap)
  expect reply.status() == 200 and reply.body == json.encode(wanted)
}

fn Quilter.last_blocks(self, swap: Int, count: Int) -> Extra {
  Extra { member_id: @id, block_ids: @block_ids(swap).last_items(count) }
}

test "only the host previews a swap, and that changes nothing" {
  with_server(() => {
    Gathering { swap, host, members } = gather(1, [2, 2])
    for caller in [members[0], add_quilter("stranger", "staff")] {
      refused = caller.preview(swap)
      expect refused.status() == 403 and refused.text_at("code") == "not_host"
    }

    before = test_db.rows("select * from swap, block order by block.id")
    expect host.preview(swap).status() == 200 and host.preview(99).status() == 404
    expect test_db.rows("select * from swap, block order by block.id") == before

    _ = host.set_cap(swap, 2)
    expect host.close(swap).status() == 200 and members[0].preview(swap).status() == 403
  })
}

test "the host raises the cap to the preview's, and closes without the blocks that never came" {
  with_server(() => {
    Gathering { swap, host, members } = gather(1, [2, 2, 2], check_in: true)
    (ann, bo, cy) = (members[0], members[1], members[2])
    expect host.statuses(swap) == List.filled(6, "expected")
    _ = host.check_in(swap, ann.block_ids(swap) + bo.block_ids(swap), "arrived")
    expect_preview(host, swap, Previewed {
      has_deal: false,
      least_cap: 2,
      waiting_for: [Waiting { member_id: cy.id, count: 2 }],
      surplus: [ann.last_blocks(swap, 1), bo.last_blocks(swap, 1)],
    })

    expect is_conflict(host.close(swap), "blocks_expected")
    expect is_conflict(host.close_without_expected(swap), "no_deal")

    _ = host.set_cap(swap, 2)
    closed = host.close_without_expected(swap)
    expect closed.status() == 200 and host.counts(swap) == [(2, 0, 0), (2, 0, 0), (0, 2, 0)]
    expect host.envelope_ids(swap)
      == [(bo.block_ids(swap), []), (ann.block_ids(swap), []), ([], [])]
    again = host.close(swap)
    expect again.status() == 200 and again.body == closed.body
    expect is_conflict(host.check_in(swap, cy.block_ids(swap), "arrived"), "swap_closed")
    expect is_conflict(host.preview(swap), "swap_closed")
  })
}

test "where no cap would do, the host sets the surplus aside and closes" {
  with_server(() => {
    Gathering { swap, host, members } = gather(3, [20, 3, 3, 3])
    (ids, extra) = (host.block_ids(swap), members[0].last_blocks(swap, 11))
    expect_preview(host, swap, Previewed { has_deal: false, least_cap: none, surplus: [extra] })

    _ = host.check_in(swap, extra.block_ids, "set_aside")
    expect_preview(host, swap, Previewed { has_deal: true, least_cap: 3 })
    expect host.close(swap).status() == 200
    envelopes = host.envelope_ids(swap)
    expect envelopes[0].0 == ids[20..] and envelopes[0].1 == ids[9..20]
    for (dealt, returned) in envelopes[1..] {
      expect dealt.size == 3 and dealt.all(id => ids[..9].has(id)) and returned.is_empty()
    }

    expect_fair_envelopes(host, swap)
  })
}

test "on a tie, the surplus comes from the member with the highest id" {
  with_server(() => {
    Gathering { swap, host, members } = gather(2, [3, 3, 1])
    (ann, bo) = (members[0], members[1])
    surplus: List<Extra> = [bo.last_blocks(swap, 1)]
    expect_preview(host, swap, Previewed { has_deal: false, least_cap: 3, surplus })

    _ = host.set_cap(swap, 1)
    more: List<Extra> = [ann.last_blocks(swap, 1), bo.last_blocks(swap, 2)]
    expect_preview(host, swap, Previewed { has_deal: false, least_cap: 3, surplus: more })
  })
}

test "the least cap may be under the present one, and is 1 for a swap with no blocks" {
  members = each(10, 0)
  with_server(() => {
    Gathering { swap, host, members: _ } = gather(3, List.filled(members, 6))
    expect host.preview(swap).body
      == `{"has_deal":true,"least_cap":1,"waiting_for":[],"surplus":[]}`
  })
}

test "if only one member's blocks have arrived, they're all surplus" {
  with_server(() => {
    Gathering { swap, host, members } = gather(3, [4, 1, 0, 2], check_in: true)
    _ = host.check_in(swap, members[0].block_ids(swap), "arrived")
    expect host.preview(swap).json_at("least_cap") == "null"
    expect_preview(host, swap, Previewed {
      has_deal: false,
      least_cap: none,
      waiting_for: [
        Waiting { member_id: members[1].id, count: 1 },
        Waiting { member_id: members[3].id, count: 2 },
      ],
      surplus: [members[0].last_blocks(swap, 4)],
    })
  })
}
