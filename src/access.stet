// Who is calling, and which tables they may reach. A statement takes each table from one of these
// functions, and one that allows writing asks for the caller who may write.

import json { Json }
import keys
import sql { Row }
import server/auth
import server/http { Staff }
import server/tables

// ## Callers

// The library knows a role by its number, and takes the highest for staff.
pub type Role = developer | counsel | admin
pub Role is Json
pub Role is Row

data TokenOwner is Row { name: Text, role: Role }

// The admin's token is a setting. Every other is stored, as its hash.
pub fn sign_in(request: http.SignInRequest, admin_token: keys.Key) -> auth.SignIn<Text> {
  proof = auth.verify_key("ADMIN_TOKEN", request.bearer(), admin_token) catch e {
    return auth.key_unavailable(e)
  }

  if proof is not none {
    return auth.by_proof_lookup(proof, _ => :found("admin", Int(Role.admin)))
  }

  auth.by_hash(request.bearer(), hash => {
    owner = Accounts.whole().find_by_token<TokenOwner>("token_hash", hash) else return :unknown
    :found("account:{owner.name}", Int(owner.role))
  })
}

// ## Tables

pub type Accounts {}
Accounts is tables.Shared { name = "account" }

pub fn accounts(_: Staff<Text>) -> sql.Writable<Accounts, sql.Everyone> { Accounts.rows() }
