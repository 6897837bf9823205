// Each account has one role, which is saved as its rank (`user.role`). A higher rank doesn't
// include a lower one, since the office may not see the rounds. access.stet says what each role may
// do.

pub type Role = resident | handyman | office

// The gap is for roles that are added later, since a saved rank can't change its meaning.
pub table Role.rank(self) -> Int {
  :resident => 0
  :handyman => 1
  :office   => 5
}

// A rank that this release doesn't know gets the fewest rights.
pub table with_rank(rank: Int) -> Role {
  1    => :handyman
  5    => :office
  else => :resident
}

claim every role: Role { with_rank(role.rank()) == role }
