// Each account has one role, which is saved as its rank (`user.role`). access.stet says what each
// role may do to the plan. An export that takes `Staff` in place of `User` is for release leads.
pub table Role | label: Str {
  observer     | "Observer"
  maintainer   | "Maintainer"
  lead         | "Release lead"
}

// The gap is for roles that are added later, since a saved rank can't change its meaning.
pub table Role.rank(self) -> Int {
  :observer   => 0
  :maintainer => 1
  :lead       => 5
}

pub fn with_rank(rank: Int) -> Role {
  Role.all.first_where(role => role.rank() == rank) else :observer
}
