// A developer records a product as it shipped, under an approval that's current. A release has its
// own copy of all that it shows, and is never changed or removed.
import error
import json { Json }
import sql { Row }
import server/db { Page, Tx }
import server/http { SignedIn, WithSlashes }
import server/owned
import server/verbs { Verbs }
import ./access { Developer }
import ./approvals { ApprovalRow }
import ./changes { Change }
import ./clearance { Clearance }
import ./components
import ./inventories { Inventory }
import ./names { Name }
import ./notice_files
import ./notices { NoticeList }
import ./pages { Paging }
import ./policy
import ./products
import ./proposals { Proposal }
import ./use_pages { ComponentUse }

pub fn add_routes(edit router: http.Router<Text>) {
  router.write("PUT /products/:name*/releases/:label*", make_release)
  router.query("GET /products/:name*/releases", list_releases)
  router.query("GET /products/:name*/releases/:label*", show_release)
  router.read("GET /products/:name*/releases/:label*/notices", list_notices)
  router.read("GET /products/:name*/releases/:label*/notices.txt", show_notice_file)
  router.read("GET /products/:name*/releases/:label*/components", list_components)
  router.read("GET /products/:name*/releases/:label*/changes", list_changes)
}

data Release is Json, Row {
  label: Text,
  outgoing: Text,
  version: Text,
  released_by: Text,
  released_at: Moment,
  approved_by: Text,
  approved_at: Moment,
}

// This leaves out the inventory, which can have tens of megabytes.
const columns: Sql = "label, outgoing, version, released_by, released_at, approved_by, approved_at"

fn find(edit tx: Tx, id: Int, label: Name) -> Release? {
  tx.one<Release>(
    "select {columns} from {access.releases()} where product_id = {id} and label = {label}"
  )
}

// ## Making a release

data NewRelease is Json { outgoing: Name }

pub data Draft { outgoing: Text, approval: ApprovalRow, cleared: Clearance, inventory: Inventory }

pub type Decision = repeat(Release) | approved(product_id: Int, draft: Draft)

// Judging a large product takes seconds, and a serializable write that's as long keeps losing to
// unrelated ones. A release only records how things stood at one moment, so a snapshot decides it.
fn make_release(
  developer: Developer,
  name: WithSlashes,
  label: WithSlashes,
  body: NewRelease,
) -> Release {
  wanted = names.from_path(label)
  loop {
    match db.snapshot(tx => decide(edit tx, names.from_path(name), wanted, body.outgoing)) {
      :repeat(earlier) => return earlier
      :approved(id, draft) => {
        saved = db.read_committed(tx => save(developer, edit tx, id, wanted, draft))
        if saved is some(release) { return release }
      }
    }
  }
}

fn decide(edit tx: Tx, name: Name, label: Name, outgoing: Name) -> Decision {
  // A draft has the uses of a product whose approval is current, as this one transaction read them.
  claim if succeeds and result is :approved(product_id, draft) {
    (any approvals.find(_, asked, under) returned found {
      asked == product_id and under == draft.outgoing and found == draft.approval
    })
      and any policy.find_outgoing(_, _) returned offered {
        offered.name == draft.outgoing and any products.load(_, asked) returned loaded {
          asked == product_id
            and clearance.clear(loaded.under(offered.accepts)) == draft.cleared
            and draft.cleared.fingerprint == draft.approval.fingerprint
            and identical(draft.inventory, Inventory(loaded.under(offered.accepts)))
        }
      }
  }

  id = products.own_id(edit tx, name)
  proposal = proposals.for_product(edit tx, id, outgoing)
  if find(edit tx, id, label) is some(earlier) {
    if is_repeat(edit tx, proposal, earlier) { return :repeat(earlier) }
    fail error.conflict("the product has another release with that label", code: "release_exists")
  }

  (facts, license) = (proposal.load(edit tx), proposal.outgoing.name)
  review = facts.review()
  cleared = clearance.clear(review) else fail proposals.not_acceptable()
  approval = approvals.find(edit tx, id, license) else fail not_approved()
  if approval.fingerprint != cleared.fingerprint { fail not_approved() }

  :approved(id, Draft { outgoing: license, approval, cleared, inventory: Inventory(review) })
}

// A product that's too large to judge has no version, just as one with an objection has none.
fn is_repeat(edit tx: Tx, proposal: Proposal, earlier: Release) -> Bool {
  if earlier.outgoing != proposal.outgoing.name { return false }
  facts = proposal.load(edit tx) catch error.Error { status: 422, .. } { return false }
  clearance.clear(facts.review()) is some(now) and now.version() == earlier.version
}

fn not_approved() -> error.Error {
  error.conflict("the product has no current approval under this license", code: "not_approved")
}

// Returns none if the product has been removed or the label taken meanwhile, so that the request
// has to be decided again. A product's releases take turns by its lock, so they're numbered and
// timed in the order that they're committed.
fn save(developer: Developer, edit tx: Tx, id: Int, label: Name, draft: Draft) -> Release? {
  Draft { outgoing, approval, cleared, inventory } = draft
  _ = try tx.one<Int>(
    "select id from {access.edit_components(developer)} where id = {id} for no key update"
  )
  tx.execute_one<Release>("""
    insert into {access.edit_releases(developer)} (
      product_id, number, label, outgoing, version,
      released_by, released_at, approved_by, approved_at, texts, entries)
    values (
      {id}, (select count(*) + 1 from {access.releases()} where product_id = {id}),
      {label}, {outgoing}, {cleared.version()}, {developer.name}, clock_timestamp(),
      {approval.approved_by}, {approval.approved_at}, {inventory.texts}::text[], {inventory.entries})
    on conflict do nothing
    returning {columns}
    """)
}

// ## Reading releases

// A product keeps its releases while it's marked as borrowed.
fn own_or_borrowed_id(edit tx: Tx, name: WithSlashes) -> Int {
  components.identify(edit tx, names.from_path(name))?.id
    else fail error.not_found("there's no product with that name")
}

fn no_such_release() -> error.Error {
  error.not_found("the product has no release with that label")
}

data NumberedRelease is Row { number: Int, release: Release }

fn list_releases(
  _: SignedIn<Text>,
  edit tx: Tx,
  name: WithSlashes,
  paging: owned.Wanted<100>,
) -> Page<Release> {
  id = own_or_borrowed_id(edit tx, name)
  rows: sql.Rows<NumberedRelease> =
    "select number, {columns} from {access.releases()} where product_id = {id}"
  page = tx.page<NumberedRelease>(rows, "number", paging.page())
  Page { items: page.items.map(each => each.release), next: page.next }
}

fn show_release(_: SignedIn<Text>, edit tx: Tx, name: WithSlashes, label: WithSlashes) -> Release {
  id = own_or_borrowed_id(edit tx, name)
  find(edit tx, id, names.from_path(label)) else fail no_such_release()
}

fn read_inventory(edit tx: Tx, id: Int, label: Name) -> Inventory {
  tx.one<Inventory>(
    "select texts, entries from {access.releases()} where product_id = {id} and label = {label}"
  ) else fail no_such_release()
}

fn load(name: WithSlashes, label: WithSlashes) -> Inventory {
  db.snapshot(tx => {
    id = own_or_borrowed_id(edit tx, name)
    read_inventory(edit tx, id, names.from_path(label))
  })
}

fn list_notices(
  _: SignedIn<Text>,
  request: http.Request,
  name: WithSlashes,
  label: WithSlashes,
) -> NoticeList {
  inventory = load(name, label)
  request.compute(() => NoticeList { notices: inventory.notices() })
}

fn show_notice_file(
  _: SignedIn<Text>,
  request: http.Request,
  name: WithSlashes,
  label: WithSlashes,
) -> http.Response {
  inventory = load(name, label)
  subject = "{names.from_path(name)} {names.from_path(label)}"
  http.text(200, request.compute(() => notice_files.write(subject, inventory)))
}

fn list_components(
  _: SignedIn<Text>,
  name: WithSlashes,
  label: WithSlashes,
  paging: Paging,
) -> Page<ComponentUse> {
  use_pages.components(load(name, label), paging)
}

// ## What changed

// An empty label is an unknown one, so a client that has lost it isn't shown some other comparison.
data Target { to: Text? = none }
Target is http.Query { null_is_none = false }

fn list_changes(
  _: SignedIn<Text>,
  request: http.Request,
  name: WithSlashes,
  label: WithSlashes,
  target: Target,
  paging: Paging,
) -> Page<Change> {
  (before, after) = match target.to {
    some(other) =>
      load_both(name, names.from_path(label), Name.of(other) else fail no_such_release())
    none => load_with_present(request, name, names.from_path(label))
  }

  request.compute(() => use_pages.changes_between(before, after, paging))
}

fn load_both(name: WithSlashes, label: Name, other: Name) -> (Inventory, Inventory) {
  db.snapshot(tx => {
    id = own_or_borrowed_id(edit tx, name)
    (read_inventory(edit tx, id, label), read_inventory(edit tx, id, other))
  })
}

// The second inventory is that of the product now, under the release's outgoing license.
fn load_with_present(
  request: http.Request,
  name: WithSlashes,
  label: Name,
) -> (Inventory, Inventory) {
  (facts, released) = db.snapshot(tx => {
    id = products.own_id(edit tx, names.from_path(name))
    release = find(edit tx, id, label) else fail no_such_release()
    proposal = proposals.for_product(edit tx, id, release.outgoing)
    (proposal.load(edit tx), read_inventory(edit tx, id, label))
  })

  (released, request.compute(() => Inventory(facts.review())))
}
