// An interpreter's own credentials. They have at most one for each language and tier.
import json { Json }
import sql { Row }
import time { Date }
import server/db { Page, Tx }
import server/http
import server/owned
import server/verbs { Verbs }
import ./access { Interpreter }
import ./candidate { Tier }
import ./languages

pub fn add_routes(edit router: http.Router<Text>) {
  router.read("GET /me/credentials", list_credentials)
  router.change("PUT /me/credentials/:language/:tier", set_expiry)
  router.change("DELETE /me/credentials/:language/:tier", remove_credential)
}

data Listed is Json, Row { language: Text, tier: Tier, expires_on: Date }

fn list_credentials(me: Interpreter, paging: owned.Wanted<1000>) -> Page<Listed> {
  db.page<Listed>(access.own_credentials(me).read_only(), "language, tier", paging.page())
}

data Expiry is Json { expires_on: Date }

// Adds the credential if it's new. A date in the past is allowed, as for one that was revoked. A
// new date has reminders of its own.
fn set_expiry(me: Interpreter, edit tx: Tx, language: Str, tier: Tier, expiry: Expiry) {
  languages.check_is_listed(edit tx, language)
  tx.execute("""
    insert into {access.own_credentials(me)} (language, tier, expires_on)
    values ({language}, {tier}, {expiry.expires_on})
    on conflict (interpreter_id, language, tier) do update
    set expires_on = excluded.expires_on,
      reminded_on = case when credential.expires_on = excluded.expires_on then credential.reminded_on end
    """)
}

fn remove_credential(me: Interpreter, edit tx: Tx, language: Str, tier: Tier) {
  tx.must_change(
    "delete from {access.own_credentials(me)} where language = {language} and tier = {tier}"
  )
}
