// Who is calling, and which rows they may reach. A statement takes each table from one of these
// functions, so a handler can't forget whose the rows are.

import error
import json { Json }
import sql { Row }
import server/http { SignedIn, Staff }
import server/members
import server/tables
import server/verbs { NoDatabase }

// ## Callers

// The library saves a role as its rank, so never renumber one. The gaps are for later roles.
pub table Role | rank: Int {
  interpreter  | 10
  auditor      | 20
  scheduler    | 30
  admin        | 40
}

pub Role is Json

// The admin who comes from the settings outranks the other admins, and so can disable them.
pub const first_admin_rank = Role.admin.rank + 1

pub fn role_with_rank(rank: Int) -> Role {
  Role.all.last_where(role => role.rank <= rank) else panic("every account is given a role")
}

// Staff outrank an interpreter, but have no availability or credentials of their own.
pub check Interpreter { caller: SignedIn<Text> }

pub Interpreter is verbs.Caller<Text> {
  checks = ["interpreter"]
  fn admit(take by: SignedIn<Text>, _given: (), edit _tx: NoDatabase) -> Interpreter {
    if by.role != Role.interpreter.rank { fail error.forbidden() }
    Interpreter { caller: by }
  }
}

pub check Admin { pub readonly staff: Staff<Text> }

pub Admin is verbs.Caller<Text> {
  checks = ["admin"]
  role = Role.admin.rank
  fn admit(take by: Staff<Text>, _given: (), edit _tx: NoDatabase) -> Admin { Admin { staff: by } }
}

// It covers the accounts of a lower rank.
pub fn Admin.permission(self) -> members.Permission { members.as_staff(@staff) }

// ## Languages

pub type Languages {}
pub data Language is Json, Row { code: Text, name: Text }

Languages is tables.Unowned {
  name = "language"
  Public = Language
}

pub fn languages() -> sql.Rows<Language> { Languages.readable() }

pub fn languages_to_manage(admin: Admin) -> sql.Writable<Languages, sql.Everyone> {
  Languages.whole().for_staff(admin.staff)
}

// ## An interpreter's own rows

pub type Interpreters {}

Interpreters is tables.OfMember {
  name = "interpreter"
  member_column = "id"
}

pub fn own_profile(me: Interpreter) -> sql.Writable<Interpreters> {
  Interpreters.writable(me.caller.owner())
}

pub fn interpreters_to_manage(admin: Admin) -> sql.Writable<Interpreters, sql.Everyone> {
  Interpreters.whole().for_staff(admin.staff)
}

pub type Credentials {}

Credentials is tables.OfMember {
  name = "credential"
  member_column = "interpreter_id"
}

pub fn own_credentials(me: Interpreter) -> sql.Writable<Credentials> {
  Credentials.writable(me.caller.owner())
}

pub type WeeklyHours {}

WeeklyHours is tables.OfMember {
  name = "weekly_hours"
  member_column = "interpreter_id"
}

pub fn own_hours(me: Interpreter) -> sql.Writable<WeeklyHours> {
  WeeklyHours.writable(me.caller.owner())
}

pub type BlockedDates {}

BlockedDates is tables.OfMember {
  name = "blocked_date"
  member_column = "interpreter_id"
}

pub fn own_blocked_dates(me: Interpreter) -> sql.Writable<BlockedDates> {
  BlockedDates.writable(me.caller.owner())
}
