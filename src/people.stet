// Admins manage the accounts. Those whom they invite choose their own passwords with a mailed code.
import error
import json { Json }
import server/db { Tx }
import server/http { Created }
import server/members
import server/members_sql
import server/password_reset
import server/row_ids
import server/verbs { Verbs }
import ./access { Admin, Role }
import ./database { accounts }

pub fn add_routes(edit router: http.Router<Text>) {
  claim before http.Router.adds(_, route, _) { route.entry is :staff }

  router.change("POST /interpreters", invite_interpreter)
  router.change("POST /staff", invite_staff)
  router.change("PUT /staff/:id/role", set_staff_role)
  router.read("GET /accounts", list_accounts)
  router.change("PUT /accounts/:id/active", set_active)
}

type Name = Text where not it.is_blank() and it.char_count() <= 200, "must have 1 to 200 characters"
pub type Phone = Text where it.char_count() <= 50, "must have at most 50 characters"
type StaffRole = Role where it != :interpreter, "must be auditor, scheduler or admin"

data NewInterpreter is Json { email: Text, name: Name, phone: Phone = "" }
data NewStaff is Json { email: Text, role: StaffRole }
data Invited is Json { id: Text }

// A retry with the same Idempotency-Key gets this reply again, so the library would check that it
// shows no row that has since been deleted. This is the id of an account, which never is.
Invited is row_ids.Searchable { skip id }

fn invite_interpreter(admin: Admin, edit tx: Tx, new: NewInterpreter) -> Created<Invited> {
  id = invite(edit tx, admin, new.email, :interpreter)
  tx.execute("""
    insert into {access.interpreters_to_manage(admin)} (id, name, phone)
    values ({id}, {new.name}, {new.phone})
    on conflict (id) do update set name = excluded.name, phone = excluded.phone
    """)

  Created(Invited { id })
}

fn invite_staff(admin: Admin, edit tx: Tx, new: NewStaff) -> Created<Invited> {
  Created(Invited { id: invite(edit tx, admin, new.email, new.role) })
}

// Until someone has chosen a password, inviting them again sends a new code.
fn invite(edit tx: Tx, admin: Admin, email: Str, role: Role) -> Text {
  member = password_reset.invite(edit tx, email, admin.permission(), accounts)
  is_new = member.role == 0
  if not is_new and member.role != role.rank {
    fail error.conflict("That address has been invited in another role.", code: "taken")
  }

  members.set_role(edit tx, member.id, role.rank, admin.permission(), accounts)
  member.id
}

// Adds the admin whom the settings name, unless that address has been used. They take the place of
// each earlier first admin in the same transaction, so copies that start together leave just one.
pub fn add_first_admin() {
  members.add_admin_from_env_with(
    "ADMIN_EMAIL",
    "ADMIN_PASSWORD",
    accounts,
    access.first_admin_rank,
    (tx, added) => {
      for id in tx.execute_all<Text>("delete from {access.first_admins()} returning id") {
        members.set_role(edit tx, id, Role.admin.rank, members.allowed_by_app(), accounts)
      }

      tx.must_change("insert into {access.first_admins()} (id) values ({added.id})")
    },
  )
}

data RoleChange is Json { role: StaffRole }

// An interpreter never becomes staff, since they could then book work for themselves.
fn set_staff_role(admin: Admin, edit tx: Tx, id: Str, change: RoleChange) {
  interpreter =
    tx.one<Text>("select id from {access.interpreters_to_manage(admin)} where id = {id}")
  if interpreter is not none { fail error.not_found() }
  members.set_role(edit tx, id, change.role.rank, admin.permission(), accounts)
}

data Account is Json { id: Text, email: Text, role: Role, is_active: Bool, has_password: Bool }
data AccountPage is Json { items: List<Account>, next: Text? }
data After is http.Query { after: Text = "" }

fn list_accounts(_: Admin, query: After) -> AccountPage {
  page = members_sql.list(query.after, 100)
  items = page.items.map(member => Account {
    id: member.id,
    email: member.name,
    role: access.role_with_rank(member.role),
    is_active: not member.disabled,
    has_password: not member.invited,
  })

  AccountPage { items, next: page.next }
}

data Activity is Json { is_active: Bool }

// Accounts are disabled and never deleted, since the auditor's records name them. Our statements
// can't read the library's flag, so an interpreter's row has a copy.
fn set_active(admin: Admin, edit tx: Tx, id: Str, change: Activity) {
  if change.is_active {
    members.enable(edit tx, id, admin.permission(), accounts)
  } else {
    members.disable(edit tx, id, admin.permission(), accounts)
  }

  tx.execute(
    "update {access.interpreters_to_manage(admin)} set is_active = {change.is_active} where id = {id}"
  )
}
