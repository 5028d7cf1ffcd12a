// Counsel approves an outgoing license for a product as it is now. Nothing is frozen by that, so
// whoever reads the approval is told whether it still stands.
import error
import json { Json }
import sql { Row }
import url
import server/db { Page, Tx }
import server/http { SignedIn, WithSlashes }
import server/row
import server/verbs { Verbs }
import ./access { Counsel }
import ./changes { Change }
import ./clearance { Clearance, Standing }
import ./finding_pages { Paging }
import ./inventories { Inventory }
import ./names
import ./policy
import ./products
import ./reports
import ./rulings { Product }
import ./use_pages

pub fn add_routes(edit router: http.Router<Text>) {
  router.read("GET /products/:name*/under/:outgoing*/approval", show_approval)
  router.change("PUT /products/:name*/under/:outgoing*/approval", approve)
  router.change("DELETE /products/:name*/under/:outgoing*/approval", withdraw)
  router.read("GET /products/:name*/under/:outgoing*/approval/changes", list_changes)
}

pub data ApprovalRow is Row { approved_by: Text, approved_at: Moment, fingerprint: List<u8> }
data Approval is Json { approved_by: Text, approved_at: Moment, standing: Standing }

fn ApprovalRow.view(self, standing: Standing) -> Approval {
  Approval { approved_by: @approved_by, approved_at: @approved_at, standing }
}

fn show_approval(
  _: SignedIn<Text>,
  request: http.Request,
  name: WithSlashes,
  outgoing: WithSlashes,
) -> Approval {
  (saved, judged) = db.snapshot<(ApprovalRow, (Product, Set<Text>)?)>(tx => {
    if find_while_borrowed(edit tx, name, outgoing) is some(found) { return (found, none) }

    id = products.own_id(edit tx, names.from_path(name))
    license = policy.find_outgoing(edit tx, names.from_path(outgoing))
    found = find(edit tx, id, license.name) else fail no_such_approval()
    (found, (products.load(edit tx, id), license.accepts))
  })

  (product, accepts) = judged else return saved.view(:blocked)
  saved.view(request.compute(() => clearance.standing(product.under(accepts), saved.fingerprint)))
}

pub fn find(edit tx: Tx, id: Int, outgoing: Str) -> ApprovalRow? {
  tx.one<ApprovalRow>(
    "select * from {access.approvals()} where product_id = {id} and outgoing = {outgoing}"
  )
}

fn no_such_approval() -> error.Error {
  error.not_found("the product hasn't been approved under this license")
}

// A product that has since been marked as borrowed can't be judged, but it keeps its approvals.
fn find_while_borrowed(edit tx: Tx, name: WithSlashes, outgoing: WithSlashes) -> ApprovalRow? {
  tx.one<ApprovalRow>("""
    select * from {access.approvals()}
    where outgoing = {names.from_path(outgoing)} and product_id in (
      select id from {access.components()} where name = {names.from_path(name)} and origin = 'borrowed')
    """)
}

// An empty version is a wrong one, so a client that has lost it doesn't approve whatever is there.
data Seen { version: Text? = none }
Seen is http.Query { null_is_none = false }

// A version that's sent in any other way would be ignored, and so approve whatever is there.
fn check_only_version_sent(request: http.Request, body: http.Body) {
  (_, query) = request.target().cut('?')
  if url.parse_query(query else "").any(each => each.name != "version") {
    fail error.bad_request("the query may have no name but version")
  }

  if not body.bytes.is_empty() and not is_empty_object(body.bytes) {
    fail error.bad_request(
      "the body must be empty, or an empty object. A version goes in ?version="
    )
  }
}

data NoFields is Json {}

fn is_empty_object(bytes: [u8]) -> Bool {
  _ = json.decode_strict<NoFields>(bytes) catch _ { return false }
  true
}

fn approve(
  counsel: Counsel,
  edit tx: Tx,
  request: http.Request,
  name: WithSlashes,
  outgoing: WithSlashes,
  seen: Seen,
  body: http.Body,
) -> Approval {
  claim before save(_, _, _, _, saved) {
    if seen.version is some(named) { named == saved.version() }
  }

  check_only_version_sent(request, body)
  id = products.own_id(edit tx, names.from_path(name))
  license = policy.find_outgoing(edit tx, names.from_path(outgoing))
  product = products.load(edit tx, id)
  review = product.under(license.accepts)
  cleared = clearance.clear(review) else fail reports.not_acceptable()
  if seen.version is some(version) and version != cleared.version() {
    fail error.conflict(
      "the product has changed since that version was read",
      code: "changed_since_read",
    )
  }

  approval = save(counsel, edit tx, id, license.name, cleared)
  save_uses(counsel, edit tx, id, license.name, cleared, Inventory(review))
  approval.view(:current)
}

// This replaces any earlier approval of the product under the same license.
fn save(counsel: Counsel, edit tx: Tx, id: Int, outgoing: Str, cleared: Clearance) -> ApprovalRow {
  row.required(tx.execute_one<ApprovalRow>("""
    insert into {access.edit_approvals(counsel)} (product_id, outgoing, approved_by, approved_at, fingerprint)
    values ({id}, {outgoing}, {counsel.name}, now(), {cleared.fingerprint})
    on conflict (product_id, outgoing) do update set
      approved_by = excluded.approved_by,
      approved_at = excluded.approved_at,
      fingerprint = excluded.fingerprint
    returning *
    """))
}

fn save_uses(
  counsel: Counsel,
  edit tx: Tx,
  id: Int,
  outgoing: Str,
  cleared: Clearance,
  inventory: Inventory,
) {
  tx.execute("""
    insert into {access.edit_approved_uses(counsel)} (product_id, outgoing, fingerprint, texts, entries)
    values ({id}, {outgoing}, {cleared.fingerprint}, {inventory.texts}::text[], {inventory.entries})
    on conflict (product_id, outgoing) do update set
      fingerprint = excluded.fingerprint, texts = excluded.texts, entries = excluded.entries
    """)
}

// This also works on a component that has since been marked as borrowed.
fn withdraw(counsel: Counsel, edit tx: Tx, name: WithSlashes, outgoing: WithSlashes) {
  tx.must_change("""
    delete from {access.edit_approvals(counsel)}
    where outgoing = {names.from_path(outgoing)}
      and product_id in (select id from {access.components()} where name = {names.from_path(name)})
    """)
}

// ## What changed

fn list_changes(
  _: SignedIn<Text>,
  request: http.Request,
  name: WithSlashes,
  outgoing: WithSlashes,
  paging: Paging,
) -> Page<Change> {
  (approval, recorded, product, accepts) = db.snapshot(tx => {
    id = products.own_id(edit tx, names.from_path(name))
    license = policy.find_outgoing(edit tx, names.from_path(outgoing))
    found = find(edit tx, id, license.name) else fail no_such_approval()

    // The product comes first, since loading one can briefly take most of a request's memory.
    loaded = products.load(edit tx, id)
    (found, find_uses(edit tx, id, license.name, found), loaded, license.accepts)
  })

  request.compute(() => {
    review = product.under(accepts)
    if recorded is some(approved) {
      return use_pages.changes_between(approved, Inventory(review), paging)
    }

    if clearance.standing(review, approval.fingerprint) != :current {
      fail error.conflict("what this approval covered wasn't recorded", code: "not_recorded")
    }

    Page { items: [], next: none }
  })
}

// An approval that was saved by a build from before releases has none.
fn find_uses(edit tx: Tx, id: Int, outgoing: Str, approval: ApprovalRow) -> Inventory? {
  tx.one<Inventory>("""
    select texts, entries from {access.approved_uses()}
    where product_id = {id} and outgoing = {outgoing} and fingerprint = {approval.fingerprint}
    """)
}
