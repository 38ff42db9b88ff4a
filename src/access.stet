// Who may do what.

// An account stores its role's number, so the numbers can't change.
pub table Role | number: Int {
  admin        | 3
}
