// Who may do what. A handler names one of the callers below, and never tests a role itself.
import error
import json { Json }
import server/http { SignedIn }
import server/verbs { NoDatabase }

// What a key is for. `code` is the number that the server library knows the role by. It isn't a
// rank: a supervisor may not do what a truck does.
pub table Role | code: Int {
  truck        | 1
  scale        | 2
  council      | 3
  supervisor   | 4
}

pub Role is Json

// The admin's token comes from a setting, so no stored key can have this role.
pub const admin_code = 5

// The id that a key's holder signs in as. The role keeps a truck apart from a person of that name.
pub fn caller_id(role: Role, name: Str) -> Text { "{role.name}:{name}" }

// The admin may do whatever a supervisor may.
pub fn supervises(code: Int) -> Bool { code == Role.supervisor.code or code == admin_code }

fn permit(is_allowed: Bool) {
  if not is_allowed {
    fail error.forbidden("this key may not do that", code: "not_allowed")
  }
}

pub check Supervisor { pub caller: SignedIn<Text> }

pub Supervisor is verbs.Caller<Text> {
  checks = ["not a truck", "not the scale house", "not the council"]
  fn admit(take by: SignedIn<Text>, _given: (), edit _tx: NoDatabase) -> Supervisor {
    permit(supervises(by.role))
    Supervisor { caller: by }
  }
}

// Someone who may read the city's figures: a council member or a supervisor.
pub check Official {}

pub Official is verbs.Caller<Text> {
  checks = ["not a truck", "not the scale house"]
  may_write = false
  fn admit(take by: SignedIn<Text>, _given: (), edit _tx: NoDatabase) -> Official {
    permit(by.role == Role.council.code or supervises(by.role))
    Official {}
  }
}

// A truck's name comes from its key, so it can't post as another truck.
pub check Truck { pub caller: SignedIn<Text>, pub name: Text }

pub Truck is verbs.Caller<Text> {
  checks = ["a truck"]
  fn admit(take by: SignedIn<Text>, _given: (), edit _tx: NoDatabase) -> Truck {
    permit(by.role == Role.truck.code)
    name: Text = by.id.strip_prefix(caller_id(:truck, "")) else panic("a truck's id has its role")
    Truck { caller: by, name }
  }
}

pub check ScaleHouse { pub caller: SignedIn<Text> }

pub ScaleHouse is verbs.Caller<Text> {
  checks = ["the scale house"]
  fn admit(take by: SignedIn<Text>, _given: (), edit _tx: NoDatabase) -> ScaleHouse {
    permit(by.role == Role.scale.code)
    ScaleHouse { caller: by }
  }
}

// The plant may report a rejection with a scale key, or tell a supervisor.
pub check ScaleOrSupervisor { pub caller: SignedIn<Text> }

pub ScaleOrSupervisor is verbs.Caller<Text> {
  checks = ["not a truck", "not the council"]
  fn admit(take by: SignedIn<Text>, _given: (), edit _tx: NoDatabase) -> ScaleOrSupervisor {
    permit(by.role == Role.scale.code or supervises(by.role))
    ScaleOrSupervisor { caller: by }
  }
}
