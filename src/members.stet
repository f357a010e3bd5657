// The routes for who's in a swap. A member's id is their account's.
import server/db { Page, Tx }
import server/http { SignedIn }
import server/owned
import server/verbs { Verbs }
import ./access { Login, Member, Reader }

pub fn add_routes(edit router: http.Router<Login>) {
  router.change("POST /swaps/:swap_id/members", join)
  router.query("GET /swaps/:swap_id/members", list_members)
  router.change("DELETE /swaps/:swap_id/members/:member_id", remove_member)
}

fn join(caller: SignedIn<Login>, edit tx: Tx, swap_id: Int) {
  writer = access.lock_swap(caller, edit tx, swap_id)
  tx.execute("""
    insert into {access.own_membership(writer)} (swap_id, account_id)
    values ({writer.swap.id}, {writer.id})
    on conflict (swap_id, account_id) do nothing
    """)
}

fn list_members(reader: Reader, edit tx: Tx, paging: owned.Wanted<500>) -> Page<Member> {
  members = access.visible_members(reader, edit tx)
  tx.page<Member>(members, "id", paging.page())
}

fn remove_member(caller: SignedIn<Login>, edit tx: Tx, swap_id: Int, member_id: Int) {
  writer = access.lock_swap(caller, edit tx, swap_id)
  removal = access.member_removal(writer, edit tx, member_id)
  tx.must_change(removal)
}
