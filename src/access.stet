// Who is calling, and which rows they may reach. A statement takes each table from one of these
// functions, so a handler can't forget whose the rows are.

import json { Json }

// ## Callers

// The library saves a role as its rank, so never renumber one. The gaps are for later roles.
pub table Role | rank: Int {
  interpreter  | 10
  auditor      | 20
  scheduler    | 30
  admin        | 40
}

pub Role is Json

// The admin who comes from the settings outranks the other admins, and so can disable them.
pub const first_admin_rank = Role.admin.rank + 1

pub fn role_with_rank(rank: Int) -> Role {
  Role.all.last_where(role => role.rank <= rank) else panic("every account is given a role")
}
