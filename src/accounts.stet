// The admin hands out tokens to developers and counsel.
import error
import json { Json }
import server/auth
import server/db { Tx }
import server/http { Staff, WithSlashes }
import server/verbs { Verbs }
import ./access { Role }
import ./names

pub fn add_routes(edit router: http.Router<Text>) {
  router.change("PUT /accounts/:name*", set_account)
  router.change("DELETE /accounts/:name*", remove_account)
}

data AccountRole is Json { role: Role }

// Replies with a new token, and the account's last one stops working.
fn set_account(
  admin: Staff<Text>,
  edit tx: Tx,
  name: WithSlashes,
  body: AccountRole,
) -> http.Response {
  error.check(body.role != :admin, "the role must be developer or counsel")
  token = auth.new_token()
  tx.execute("""
    insert into {access.edit_accounts(admin)} (name, role, token_hash)
    values ({names.from_path(name)}, {body.role}, {token.hash})
    on conflict (name) do update set role = excluded.role, token_hash = excluded.token_hash
    """)
  http.json_with_token(200, "token", token)
}

fn remove_account(admin: Staff<Text>, edit tx: Tx, name: WithSlashes) {
  tx.must_change("delete from {access.edit_accounts(admin)} where name = {names.from_path(name)}")
}
