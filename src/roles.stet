// Each account has one role, which is saved as its rank (`user.role`). An export that takes `Staff`
// in place of `User` refuses everyone but a secretary.

pub table Role | title: Str {
  buyer        | "Buyer"
  grower       | "Grower"
  secretary    | "Secretary"
}

// The gap is for roles that are added later, since a saved rank can't change its meaning.
pub table Role.rank(self) -> Int {
  :buyer     => 0
  :grower    => 1
  :secretary => 5
}

pub fn with_rank(rank: Int) -> Role {
  Role.all.filter(role => role.rank() <= rank).max_by(role => role.rank()) else :buyer
}
