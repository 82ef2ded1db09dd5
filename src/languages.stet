// The languages that credentials and requests may name. If people typed their own, a certified
// interpreter could be missed because of a spelling.
import error
import json { Json }
import server/db { Page, Tx }
import server/http { SignedIn }
import server/owned
import server/verbs { Verbs }
import ./access { Admin, Language }

pub fn add_routes(edit router: http.Router<Text>) {
  router.read("GET /languages", list_languages)
  router.change("PUT /languages/:code", name_language)
}

// Such as "es" or "zh-yue".
type Code = Text where 1 <= it.size <= 35 and it.bytes.all(b => b is 'a'..='z' | '0'..='9' | '-')
type Name = Text where not it.is_blank() and it.char_count() <= 200, "must have 1 to 200 characters"

fn list_languages(_: SignedIn<Text>, paging: owned.Wanted<1000>) -> Page<Language> {
  db.page<Language>(access.languages(), "code", paging.page())
}

data Naming is Json { name: Name }

// Adds a language, or renames it.
fn name_language(admin: Admin, edit tx: Tx, code: Code, naming: Naming) {
  tx.execute("""
    insert into {access.languages_to_manage(admin)} (code, name) values ({code}, {naming.name})
    on conflict (code) do update set name = excluded.name
    """)
}

pub fn check_is_listed(edit tx: Tx, code: Str) {
  found = tx.one<Text>("select code from {access.languages()} as listed where code = {code}")
  if found is none {
    fail error.new(422, "That language isn't listed.", code: "unknown_language")
  }
}
