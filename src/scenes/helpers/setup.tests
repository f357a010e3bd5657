// Accounts and swaps for a scene to begin with.
import /src/main { admin_token }
import ./client { Quilter, with_token }

pub fn admin() -> Quilter { with_token("admin", 1, admin_token) }

pub fn with_new_token(name: Str, id: Int) -> Quilter {
  with_token(name, id, admin().issue_token(id).text_at("token"))
}

pub fn add_quilter(name: Str, role: Str = "quilter") -> Quilter {
  with_new_token(name, admin().add_account(name, role).int_at("id"))
}

pub fn descriptions(name: Str, count: Int) -> List<Text> {
  List.filled_by(count, i => "{name}'s no. {i}")
}

// Adds a quilter who joins the swap and registers this many blocks.
pub fn add_member(swap: Int, name: Str, count: Int) -> Quilter {
  member = add_quilter(name)
  expect member.join(swap).status() == 204
  if count > 0 {
    expect member.register(swap, descriptions(name, count)).status() == 201
  }

  member
}

pub data Gathering { swap: Int, host: Quilter, members: List<Quilter> }

const member_names: List<Text> = ["Ann", "Bo", "Cy", "Di", "Ed", "Flo", "Gus", "Hal", "Ida", "Jo"]

// An open swap, with a member for each count of blocks. They're Ann, Bo, Cy and so on.
pub fn gather(cap: Int, counts: [Int], check_in: Bool = false) -> Gathering {
  host = add_quilter("host")
  swap = (if check_in { host.add_check_in_swap(cap) } else { host.add_swap(cap) }).int_at("id")
  var members = List<Quilter>()
  for at, count in counts { members.push(add_member(swap, member_names[at], count)) }
  Gathering { swap, host, members }
}
