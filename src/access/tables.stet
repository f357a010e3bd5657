// The tables, and which of their rows belong to a swap. Nothing here checks the caller, so other
// modules only get these rows through access.stet.

part of access

pub type Accounts {}

Accounts is tables.Shared {
  name = "account"
  fixed = ["id", "role"]
}

pub Accounts is row_ids.Table {
  Key = Int
  fn column() -> row_ids.Column { Accounts.whole().ids_in("id") }
}

Swap is tables.Shared {
  name = "swap"
  fixed = ["host_id", "check_in"]
}

pub Swap is row_ids.Table {
  Key = Int
  fn column() -> row_ids.Column { Swap.whole().ids_in("id") }
}

pub type Members {}

Members is tables.Shared {
  name = "member"
  fixed = ["swap_id", "account_id"]
}

fn Swap.members(self) -> sql.Writable<Members, sql.Everyone> {
  Members.rows().restrict_to("swap_id = {@id}")
}

Block is tables.Shared {
  name = "block"
  fixed = ["swap_id", "maker_id"]
}

pub Block is row_ids.Table {
  Key = Int
  fn column() -> row_ids.Column { Block.whole().ids_in("id") }
}

fn Swap.blocks(self) -> sql.Writable<Block, sql.Everyone> {
  Block.rows().restrict_to("swap_id = {@id}")
}

fn Swap.blocks_that_are(self, status: Status) -> sql.Rows<Block> {
  @blocks().where("status = {status}").read_only()
}

type Allocations {}
Allocations is tables.Shared { name = "allocation" }

fn Swap.allocations(self) -> sql.Writable<Allocations, sql.Everyone> {
  Allocations.rows().restrict_to("swap_id = {@id}")
}

type NamesAtClose {}
NamesAtClose is tables.Shared { name = "name_at_close" }

fn Swap.names_at_close(self) -> sql.Writable<NamesAtClose, sql.Everyone> {
  NamesAtClose.rows().restrict_to("swap_id = {@id}")
}
