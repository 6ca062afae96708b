// Who may do what.
import json { Json }

// What a key is for. `code` is the number that the server library knows the role by. It isn't a
// rank: a supervisor may not do what a truck does.
pub table Role | code: Int {
  truck        | 1
  scale        | 2
  council      | 3
  supervisor   | 4
}

pub Role is Json

// The admin's token comes from a setting, so no stored key can have this role.
pub const admin_code = 5

// The id that a key's holder signs in as. The role keeps a truck apart from a person of that name.
pub fn caller_id(role: Role, name: Str) -> Text { "{role.name}:{name}" }
