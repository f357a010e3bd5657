// What's read from the tables for the routes. One that `is Json` is sent as a reply, or in one, so
// a change to its fields is a change to the API.

part of access

// In order of rank, since the library knows a role by its number.
pub type Role = quilter | staff
pub Role is Json
pub Role is Row

// The most blocks that anyone may get from a single maker.
pub type Cap = Int where it >= 1

// A swap is open until it has a `closed_at`.
pub data Swap is Row {
  id: Id<Swap>,
  host_id: Int,
  name: Text,
  cap: Cap,
  check_in: Bool,
  closed_at: Moment?,
}

pub Swap is Json { writes_null = true }

pub fn Swap.is_closed(self) -> Bool { @closed_at is not none }

pub data Member is Json, Row {
  id: Int,
  name: Text,
  blocks_sent: Int,
  blocks_expected: Int,
  blocks_set_aside: Int,
}

// The host has a block that's set aside, but it goes back to its maker.
pub type Status = expected | arrived | set_aside
pub Status is Json
pub Status is Row

pub data Block is Json, Row { id: Id<Block>, maker_id: Int, description: Text, status: Status }

// How many of a member's blocks are still expected.
pub data Awaited is Json, Row { member_id: Int, count: Int }

// A block in someone's envelope.
pub data DealtBlock is Json, Row {
  id: Int,
  description: Text,
  status: Status,
  maker_id: Int,
  maker_name: Text,
  recipient_id: Int,
}
