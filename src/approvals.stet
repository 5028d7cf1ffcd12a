// Counsel approves an outgoing license for a product as it is now. Nothing is frozen by that, so
// whoever reads the approval is told whether it still stands.
import error
import json { Json }
import sql { Row }
import server/db { Tx }
import server/http { SignedIn, WithSlashes }
import server/row
import server/verbs { Verbs }
import ./access { Counsel }
import ./clearance { Clearance, Standing }
import ./names
import ./policy
import ./products
import ./reports
import ./rulings { Product }

pub fn add_routes(edit router: http.Router<Text>) {
  router.read("GET /products/:name*/under/:outgoing*/approval", show_approval)
  router.change("PUT /products/:name*/under/:outgoing*/approval", approve)
  router.change("DELETE /products/:name*/under/:outgoing*/approval", withdraw)
}

pub data ApprovalRow is Row { approved_by: Text, approved_at: Moment, fingerprint: List<u8> }
data Approval is Json { approved_by: Text, approved_at: Moment, standing: Standing }

fn ApprovalRow.view(self, standing: Standing) -> Approval {
  Approval { approved_by: @approved_by, approved_at: @approved_at, standing }
}

fn show_approval(
  _: SignedIn<Text>,
  request: http.Request,
  name: WithSlashes,
  outgoing: WithSlashes,
) -> Approval {
  (saved, judged) = db.snapshot<(ApprovalRow, (Product, Set<Text>)?)>(tx => {
    if find_while_borrowed(edit tx, name, outgoing) is some(found) { return (found, none) }

    id = products.id_of(edit tx, names.from_path(name))
    license = policy.find_outgoing(edit tx, names.from_path(outgoing))
    found = find(edit tx, id, license.name) else fail no_such_approval()
    (found, (products.load(edit tx, id), license.accepts))
  })

  (product, accepts) = judged else return saved.view(:blocked)
  saved.view(request.compute(() => clearance.standing(product.under(accepts), saved.fingerprint)))
}

pub fn find(edit tx: Tx, id: Int, outgoing: Str) -> ApprovalRow? {
  tx.one<ApprovalRow>(
    "select * from {access.approvals()} where product_id = {id} and outgoing = {outgoing}"
  )
}

fn no_such_approval() -> error.Error {
  error.not_found("the product hasn't been approved under this license")
}

// A product that has since been marked as borrowed can't be judged, but it keeps its approvals.
fn find_while_borrowed(edit tx: Tx, name: WithSlashes, outgoing: WithSlashes) -> ApprovalRow? {
  tx.one<ApprovalRow>("""
    select * from {access.approvals()}
    where outgoing = {names.from_path(outgoing)} and product_id in (
      select id from {access.components()} where name = {names.from_path(name)} and origin = 'borrowed')
    """)
}

// An empty version is a wrong one, so a client that has lost it doesn't approve whatever is there.
data Seen { version: Text? = none }
Seen is http.Query { null_is_none = false }

fn approve(
  counsel: Counsel,
  edit tx: Tx,
  name: WithSlashes,
  outgoing: WithSlashes,
  seen: Seen,
) -> Approval {
  claim before save(_, _, _, _, saved) {
    if seen.version is some(named) { named == saved.version() }
  }

  id = products.id_of(edit tx, names.from_path(name))
  license = policy.find_outgoing(edit tx, names.from_path(outgoing))
  product = products.load(edit tx, id)
  cleared = clearance.clear(product.under(license.accepts)) else fail reports.not_acceptable()
  if seen.version is some(version) and version != cleared.version() {
    fail error.conflict(
      "the product has changed since that version was read",
      code: "changed_since_read",
    )
  }

  save(counsel, edit tx, id, license.name, cleared).view(:current)
}

// This replaces any earlier approval of the product under the same license.
fn save(counsel: Counsel, edit tx: Tx, id: Int, outgoing: Str, cleared: Clearance) -> ApprovalRow {
  row.required(tx.execute_one<ApprovalRow>("""
    insert into {access.edit_approvals(counsel)} (product_id, outgoing, approved_by, approved_at, fingerprint)
    values ({id}, {outgoing}, {counsel.name}, now(), {cleared.fingerprint})
    on conflict (product_id, outgoing) do update set
      approved_by = excluded.approved_by,
      approved_at = excluded.approved_at,
      fingerprint = excluded.fingerprint
    returning *
    """))
}

// This also works on a component that has since been marked as borrowed.
fn withdraw(counsel: Counsel, edit tx: Tx, name: WithSlashes, outgoing: WithSlashes) {
  tx.must_change("""
    delete from {access.edit_approvals(counsel)}
    where outgoing = {names.from_path(outgoing)}
      and product_id in (select id from {access.components()} where name = {names.from_path(name)})
    """)
}
