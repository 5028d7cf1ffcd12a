// Counsel approves an outgoing license for a product as it is now. Nothing is frozen by that, so
// whoever reads the approval is told whether it still stands.
import error
import json { Json }
import sql { Row }
import url
import server/db { Page, Tx }
import server/http { SignedIn, WithSlashes }
import server/row
import server/verbs { Verbs }
import ./access { Counsel }
import ./changes { Change }
import ./clearance { Clearance, Standing }
import ./components
import ./inventories { Inventory }
import ./names { Name }
import ./pages { Paging }
import ./products
import ./proposals { Facts, Proposal }
import ./use_pages

pub fn add_routes(edit router: http.Router<Text>) {
  router.read("GET /products/:name*/under/:outgoing*/approval", show_approval)
  router.change("PUT /products/:name*/under/:outgoing*/approval", approve)
  router.change("DELETE /products/:name*/under/:outgoing*/approval", withdraw)
  router.read("GET /products/:name*/under/:outgoing*/approval/changes", list_changes)
}

pub data ApprovalRow is Row { approved_by: Text, approved_at: Moment, fingerprint: List<u8> }
data Approval is Json { approved_by: Text, approved_at: Moment, standing: Standing }

fn ApprovalRow.view(self, standing: Standing) -> Approval {
  Approval { approved_by: @approved_by, approved_at: @approved_at, standing }
}

pub fn find(edit tx: Tx, id: Int, outgoing: Str) -> ApprovalRow? {
  tx.one<ApprovalRow>(
    "select * from {access.approvals()} where product_id = {id} and outgoing = {outgoing}"
  )
}

fn approval_of(edit tx: Tx, proposal: Proposal) -> ApprovalRow {
  find(edit tx, proposal.product_id, proposal.outgoing.name)
    else fail error.not_found("the product hasn't been approved under this license")
}

// ## Reading an approval

// A product that has since been marked as borrowed can't be judged, but it keeps its approvals.
type Approved = own(ApprovalRow, Facts) | borrowed(ApprovalRow)

fn read_approved(edit tx: Tx, name: Name, outgoing: Name) -> Approved {
  product = components.identify(edit tx, name) else fail products.not_our_own()
  match product.origin {
    :own => {
      proposal = proposals.for_product(edit tx, product.id, outgoing)
      approval = approval_of(edit tx, proposal)
      :own(approval, proposal.load(edit tx))
    }
    :borrowed => :borrowed(find(edit tx, product.id, outgoing) else fail products.not_our_own())
  }
}

fn show_approval(
  _: SignedIn<Text>,
  request: http.Request,
  name: WithSlashes,
  outgoing: WithSlashes,
) -> Approval {
  (product, license) = (names.from_path(name), names.from_path(outgoing))
  match db.snapshot(tx => read_approved(edit tx, product, license)) {
    :own(approval, facts) =>
      approval.view(request.compute(() => clearance.standing(facts.review(), approval.fingerprint)))
    :borrowed(approval) => approval.view(:blocked)
  }
}

// ## Approving

// An empty version is a wrong one, so a client that has lost it doesn't approve whatever is there.
data Seen { version: Text? = none }
Seen is http.Query { null_is_none = false }

// A version that's sent in any other way would be ignored, and so approve whatever is there.
fn check_only_version_sent(request: http.Request, body: http.Body) {
  (_, query) = request.target().cut('?')
  if url.parse_query(query else "").any(each => each.name != "version") {
    fail error.bad_request("the query may have no name but version")
  }

  if not body.bytes.is_empty() and not is_empty_object(body.bytes) {
    fail error.bad_request(
      "the body must be empty, or an empty object. A version goes in ?version="
    )
  }
}

data NoFields is Json {}

fn is_empty_object(bytes: [u8]) -> Bool {
  _ = json.decode_strict<NoFields>(bytes) catch _ { return false }
  true
}

fn approve(
  counsel: Counsel,
  edit tx: Tx,
  request: http.Request,
  name: WithSlashes,
  outgoing: WithSlashes,
  seen: Seen,
  body: http.Body,
) -> Approval {
  claim before save(_, _, _, _, saved) {
    if seen.version is some(named) { named == saved.version() }
  }

  check_only_version_sent(request, body)
  proposal = proposals.find(edit tx, name, outgoing)
  facts = proposal.load(edit tx)
  review = facts.review()
  cleared = clearance.clear(review) else fail proposals.not_acceptable()
  if seen.version is some(version) and version != cleared.version() {
    fail error.conflict(
      "the product has changed since that version was read",
      code: "changed_since_read",
    )
  }

  (id, license) = (proposal.product_id, proposal.outgoing.name)
  approval = save(counsel, edit tx, id, license, cleared)
  save_uses(counsel, edit tx, id, license, cleared, Inventory(review))
  approval.view(:current)
}

// This replaces any earlier approval of the product under the same license.
fn save(counsel: Counsel, edit tx: Tx, id: Int, outgoing: Str, cleared: Clearance) -> ApprovalRow {
  row.required(tx.execute_one<ApprovalRow>("""
    insert into {access.edit_approvals(counsel)} (product_id, outgoing, approved_by, approved_at, fingerprint)
    values ({id}, {outgoing}, {counsel.name}, now(), {cleared.fingerprint})
    on conflict (product_id, outgoing) do update set
      approved_by = excluded.approved_by,
      approved_at = excluded.approved_at,
      fingerprint = excluded.fingerprint
    returning *
    """))
}

fn save_uses(
  counsel: Counsel,
  edit tx: Tx,
  id: Int,
  outgoing: Str,
  cleared: Clearance,
  inventory: Inventory,
) {
  tx.execute("""
    insert into {access.edit_approved_uses(counsel)} (product_id, outgoing, fingerprint, texts, entries)
    values ({id}, {outgoing}, {cleared.fingerprint}, {inventory.texts}::text[], {inventory.entries})
    on conflict (product_id, outgoing) do update set
      fingerprint = excluded.fingerprint, texts = excluded.texts, entries = excluded.entries
    """)
}

// This also works on a component that has since been marked as borrowed.
fn withdraw(counsel: Counsel, edit tx: Tx, name: WithSlashes, outgoing: WithSlashes) {
  tx.must_change("""
    delete from {access.edit_approvals(counsel)}
    where outgoing = {names.from_path(outgoing)}
      and product_id in (select id from {access.components()} where name = {names.from_path(name)})
    """)
}

// ## What changed

fn list_changes(
  _: SignedIn<Text>,
  request: http.Request,
  name: WithSlashes,
  outgoing: WithSlashes,
  paging: Paging,
) -> Page<Change> {
  (approval, facts, recorded) = db.snapshot(tx => {
    proposal = proposals.find(edit tx, name, outgoing)
    found = approval_of(edit tx, proposal)
    (found, proposal.load(edit tx), find_uses(edit tx, proposal, found))
  })

  request.compute(() => {
    review = facts.review()
    if recorded is some(approved) {
      return use_pages.changes_between(approved, Inventory(review), paging)
    }

    if clearance.standing(review, approval.fingerprint) != :current {
      fail error.conflict("what this approval covered wasn't recorded", code: "not_recorded")
    }

    Page { items: [], next: none }
  })
}

// An approval that was saved by a build from before releases has none.
fn find_uses(edit tx: Tx, proposal: Proposal, approval: ApprovalRow) -> Inventory? {
  tx.one<Inventory>("""
    select texts, entries from {access.approved_uses()}
    where product_id = {proposal.product_id} and outgoing = {proposal.outgoing.name}
      and fingerprint = {approval.fingerprint}
    """)
}
