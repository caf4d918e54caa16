// Who may do what. A handler's first parameter is one of the types here.
import error
import json { Json }
import server/http { SignedIn }
import server/verbs { NoDatabase }

// `code` is what's saved with a member. The roles are separate duties and not ranks, so an officer
// can't release a hold, and an admin can only manage accounts.
pub table Role | code: Int {
  researcher   | 1
  officer      | 2
  legal        | 3
  admin        | 4
}

pub Role is Json

pub fn Role.of_code(code: Int) -> Role? { Role.all.first_where(role => role.code == code) }

fn require_role(caller: SignedIn<Text>, allowed: [Role]) {
  claim succeeds == allowed.any(role => role.code == caller.role)

  if not allowed.any(role => role.code == caller.role) {
    fail error.forbidden("your role doesn't allow this", code: "not_allowed")
  }
}

// A records officer.
pub check Officer { pub caller: SignedIn<Text> }

pub Officer is verbs.Caller<Text> {
  checks = ["not researcher", "not legal", "not admin"]

  fn admit(take by: SignedIn<Text>, _given: (), edit _tx: NoDatabase) -> Officer {
    require_role(by, [:officer])
    Officer { caller: by }
  }
}

// A member of the legal staff.
pub check Legal { pub caller: SignedIn<Text> }

pub Legal is verbs.Caller<Text> {
  checks = ["not researcher", "not officer", "not admin"]

  fn admit(take by: SignedIn<Text>, _given: (), edit _tx: NoDatabase) -> Legal {
    require_role(by, [:legal])
    Legal { caller: by }
  }
}

// An officer or a member of the legal staff, who may see whom and what a record is about.
pub check Custodian { pub caller: SignedIn<Text> }

pub Custodian is verbs.Caller<Text> {
  checks = ["not researcher", "not admin"]

  fn admit(take by: SignedIn<Text>, _given: (), edit _tx: NoDatabase) -> Custodian {
    require_role(by, [:officer, :legal])
    Custodian { caller: by }
  }
}

// Someone who may see forms, and search what remains of their records.
pub check Reader { pub caller: SignedIn<Text> }

pub Reader is verbs.Caller<Text> {
  checks = ["not admin"]

  fn admit(take by: SignedIn<Text>, _given: (), edit _tx: NoDatabase) -> Reader {
    require_role(by, [:researcher, :officer, :legal])
    Reader { caller: by }
  }
}
