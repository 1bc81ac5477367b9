// Each account has one role, which is saved as its rank (`user.role`). A higher role may do all
// that a lower one may. Visitors have no account, and so no role.

pub table Role | label: Str {
  officer      | "Officer"
  supervisor   | "Supervisor"
  admin        | "Admin"
}

// The gap is for roles that are added later, since a saved rank can't change its meaning.
pub table Role.rank(self) -> Int {
  :officer    => 0
  :supervisor => 1
  :admin      => 5
}

pub fn with_rank(rank: Int) -> Role {
  Role.all.filter(role => role.rank() <= rank).max_by(role => role.rank()) else :officer
}
