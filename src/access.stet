// Who is calling, and which tables they may reach. A statement takes each table from one of these
// functions, and one that allows writing asks for the caller who may write.

import error
import json { Json }
import keys
import sql { Row }
import server/auth
import server/db { Tx }
import server/http { SignedIn, Staff }
import server/tables
import server/verbs

// ## Callers

// The library knows a role by its number, and takes the highest for staff.
pub type Role = developer | counsel | admin
pub Role is Json
pub Role is Row

data TokenOwner is Row { name: Text, role: Role }

// The admin's token is a setting. Every other is stored, as its hash.
pub fn sign_in(request: http.SignInRequest, admin_token: keys.Key) -> auth.SignIn<Text> {
  proof = auth.verify_key("ADMIN_TOKEN", request.bearer(), admin_token) catch e {
    return auth.key_unavailable(e)
  }

  if proof is not none {
    return auth.by_proof_lookup(proof, _ => :found("admin", Int(Role.admin)))
  }

  auth.by_hash(request.bearer(), hash => {
    owner = Accounts.whole().find_by_token<TokenOwner>("token_hash", hash) else return :unknown
    :found("account:{owner.name}", Int(owner.role))
  })
}

pub check Counsel { pub readonly name: Text }

pub Counsel is verbs.Caller<Text> {
  checks = ["counsel"]
  fn admit(take by: SignedIn<Text>, _given: (), edit tx: Tx) -> Counsel {
    Counsel { name: name_in_role(by, edit tx, :counsel) }
  }
}

pub check Developer { pub readonly name: Text }

pub Developer is verbs.Caller<Text> {
  checks = ["developer"]
  fn admit(take by: SignedIn<Text>, _given: (), edit tx: Tx) -> Developer {
    Developer { name: name_in_role(by, edit tx, :developer) }
  }
}

// The role is read again in the transaction, in case it changed while the request was arriving.
fn name_in_role(by: SignedIn<Text>, edit tx: Tx, role: Role) -> Text {
  name = by.id.strip_prefix("account:") else fail error.forbidden("this needs the role {role}")
  tx.one<Text>("select name from {Accounts.rows()} where name = {name} and role = {role}")
    else fail error.forbidden("this needs the role {role}")
}

// ## Tables
// Anyone who is signed in may read all but the accounts.

pub type Accounts {}
Accounts is tables.Shared { name = "account" }

pub fn edit_accounts(_: Staff<Text>) -> sql.Writable<Accounts, sql.Everyone> { Accounts.rows() }

pub type Duties {}
Duties is tables.Shared { name = "duty" }

pub fn duties() -> sql.Rows<Duties> { Duties.rows().read_only() }
pub fn edit_duties(_: Counsel) -> sql.Writable<Duties, sql.Everyone> { Duties.rows() }

pub type Licenses {}
Licenses is tables.Shared { name = "license" }

pub fn licenses() -> sql.Rows<Licenses> { Licenses.rows().read_only() }
pub fn edit_licenses(_: Counsel) -> sql.Writable<Licenses, sql.Everyone> { Licenses.rows() }

pub type LicenseDuties {}
LicenseDuties is tables.Shared { name = "license_duty" }

pub fn license_duties() -> sql.Rows<LicenseDuties> { LicenseDuties.rows().read_only() }

pub fn edit_license_duties(_: Counsel) -> sql.Writable<LicenseDuties, sql.Everyone> {
  LicenseDuties.rows()
}

pub type OutgoingLicenses {}
OutgoingLicenses is tables.Shared { name = "outgoing" }

pub fn outgoing() -> sql.Rows<OutgoingLicenses> { OutgoingLicenses.rows().read_only() }

pub fn edit_outgoing(_: Counsel) -> sql.Writable<OutgoingLicenses, sql.Everyone> {
  OutgoingLicenses.rows()
}

pub type AcceptedDuties {}
AcceptedDuties is tables.Shared { name = "accepted_duty" }

pub fn accepted_duties() -> sql.Rows<AcceptedDuties> { AcceptedDuties.rows().read_only() }

pub fn edit_accepted_duties(_: Counsel) -> sql.Writable<AcceptedDuties, sql.Everyone> {
  AcceptedDuties.rows()
}

pub type Components {}
Components is tables.Shared { name = "component" }

pub fn components() -> sql.Rows<Components> { Components.rows().read_only() }
pub fn edit_components(_: Developer) -> sql.Writable<Components, sql.Everyone> { Components.rows() }

pub type Parts {}
Parts is tables.Shared { name = "part" }

pub fn parts() -> sql.Rows<Parts> { Parts.rows().read_only() }
pub fn edit_parts(_: Developer) -> sql.Writable<Parts, sql.Everyone> { Parts.rows() }

pub type Approvals {}
Approvals is tables.Shared { name = "approval" }

pub fn approvals() -> sql.Rows<Approvals> { Approvals.rows().read_only() }
pub fn edit_approvals(_: Counsel) -> sql.Writable<Approvals, sql.Everyone> { Approvals.rows() }

pub type ApprovedUses {}
ApprovedUses is tables.Shared { name = "approved_uses" }

pub fn approved_uses() -> sql.Rows<ApprovedUses> { ApprovedUses.rows().read_only() }

pub fn edit_approved_uses(_: Counsel) -> sql.Writable<ApprovedUses, sql.Everyone> {
  ApprovedUses.rows()
}

pub type Releases {}
Releases is tables.Shared { name = "release" }

pub fn releases() -> sql.Rows<Releases> { Releases.rows().read_only() }
pub fn edit_releases(_: Developer) -> sql.Writable<Releases, sql.Everyone> { Releases.rows() }
