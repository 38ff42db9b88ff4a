// Who may do what. Everyone with an account may read the whole plan, and an admin may do anything.

// An account stores its role's number, so the numbers can't change.
pub table Role | number: Int {
  planner      | 1
  controller   | 2
  admin        | 3
}

pub fn role_numbered(number: Int) -> Role? { Role.all.first_where(role => role.number == number) }

// Whether an account whose role has this number may do the work of `role`.
pub fn may_act_as(number: Int, role: Role) -> Bool {
  number == role.number or number == Role.admin.number
}
