// Who may do what. Everyone with an account may read the whole plan, and an admin may do anything.
import error
import server/http { SignedIn }
import server/verbs { NoDatabase }

// An account stores its role's number, so the numbers can't change.
pub table Role | number: Int {
  planner      | 1
  controller   | 2
  admin        | 3
}

pub fn role_numbered(number: Int) -> Role? { Role.all.first_where(role => role.number == number) }

// Whether an account whose role has this number may do the work of `role`.
pub fn may_act_as(number: Int, role: Role) -> Bool {
  number == role.number or number == Role.admin.number
}

pub check Planner { pub caller: SignedIn<Text> }

pub Planner is verbs.Caller<Text> {
  checks = ["planner"]
  fn admit(take by: SignedIn<Text>, _given: (), edit _tx: NoDatabase) -> Planner {
    if not may_act_as(by.role, :planner) { fail error.forbidden("Only a planner may do that.") }
    Planner { caller: by }
  }
}

pub check Controller { pub caller: SignedIn<Text> }

pub Controller is verbs.Caller<Text> {
  checks = ["controller"]
  fn admit(take by: SignedIn<Text>, _given: (), edit _tx: NoDatabase) -> Controller {
    if not may_act_as(by.role, :controller) {
      fail error.forbidden("Only a controller may do that.")
    }

    Controller { caller: by }
  }
}
