// Admins invite people, who then choose their own passwords with a mailed code.
import error
import json { Json }
import server/db { Tx }
import server/http { Created }
import server/members
import server/password_reset
import server/row_ids
import server/verbs { Verbs }
import ./access { Admin, Role }
import ./database { accounts }

pub fn add_routes(edit router: http.Router<Text>) {
  router.change("POST /interpreters", invite_interpreter)
  router.change("POST /staff", invite_staff)
}

type Name = Text where not it.is_blank() and it.char_count() <= 200, "must have 1 to 200 characters"
type Phone = Text where it.char_count() <= 50, "must have at most 50 characters"
type StaffRole = Role where it != :interpreter, "must be auditor, scheduler or admin"

data NewInterpreter is Json { email: Text, name: Name, phone: Phone = "" }
data NewStaff is Json { email: Text, role: StaffRole }
data Invited is Json { id: Text }

// It says nothing about the person, so it may be repeated.
Invited is row_ids.Searchable { skip id }

fn invite_interpreter(admin: Admin, edit tx: Tx, new: NewInterpreter) -> Created<Invited> {
  id = invite(edit tx, admin, new.email, :interpreter)
  tx.execute("""
    insert into {access.interpreters_to_manage(admin)} (id, name, phone)
    values ({id}, {new.name}, {new.phone})
    on conflict (id) do update set name = excluded.name, phone = excluded.phone
    """)

  Created(Invited { id })
}

fn invite_staff(admin: Admin, edit tx: Tx, new: NewStaff) -> Created<Invited> {
  Created(Invited { id: invite(edit tx, admin, new.email, new.role) })
}

// Until someone has chosen a password, inviting them again sends a new code.
fn invite(edit tx: Tx, admin: Admin, email: Str, role: Role) -> Text {
  member = password_reset.invite(edit tx, email, admin.permission(), accounts)
  is_new = member.role == 0
  if not is_new and member.role != role.rank {
    fail error.conflict("That address has been invited in another role.", code: "taken")
  }

  members.set_role(edit tx, member.id, role.rank, admin.permission(), accounts)
  member.id
}
