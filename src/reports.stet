// What the service says about a product. Each reply comes from one snapshot of the database, and is
// worked out after that has ended, so that it doesn't hold a connection.
import format { Flat }
import json { Json }
import server/db { Page }
import server/http { SignedIn, WithSlashes }
import server/verbs { Verbs }
import ./clearance
import ./finding_pages { FindingView }
import ./inventories { Inventory }
import ./names
import ./notice_files
import ./notices { NoticeList }
import ./pages { Paging }
import ./policy { Outgoing }
import ./products
import ./proposals { Facts }
import ./rulings { Product, Review, is_obstacle, is_unknown, ships_unknown }

pub fn add_routes(edit router: http.Router<Text>) {
  router.read("GET /products/:name*", show_summary)
  router.read("GET /products/:name*/under/:outgoing*/objections", list_objections)
  router.read("GET /products/:name*/under/:outgoing*/findings", list_findings)
  router.read("GET /products/:name*/under/:outgoing*/notices", list_notices)
  router.read("GET /products/:name*/under/:outgoing*/notices.txt", show_notice_file)
}

// ## All outgoing licenses

data Refusal is Json { outgoing: Text, objections: Int }

// `licenses` is empty if nobody has recorded one.
data Unknown is Json { component: Text, licenses: List<Text>, is_shipped: Bool }

data Summary is Json {
  acceptable: List<Text>,
  refused: List<Refusal>,
  unknown: List<Unknown>,
  own: List<Text>,
}

fn show_summary(_: SignedIn<Text>, request: http.Request, name: WithSlashes) -> Summary {
  (product, candidates) = db.snapshot(tx => {
    id = products.own_id(edit tx, names.from_path(name))
    (products.load(edit tx, id), policy.all_outgoing(edit tx))
  })

  request.compute(() => summarize(product, candidates))
}

spec fn is_allowed(product: Product, candidates: [Outgoing], name: Str) -> Bool {
  any outgoing in candidates {
    outgoing.name == name
      and every at in 0..product.components.size { not is_obstacle(product, outgoing.accepts, at) }
  }
}

spec fn is_refused(product: Product, candidates: [Outgoing], name: Str) -> Bool {
  any outgoing in candidates {
    outgoing.name == name
      and any at in 0..product.components.size { is_obstacle(product, outgoing.accepts, at) }
  }
}

// Whether the component has an unknown license, and `entry` says just which, and if it's shipped.
spec fn is_entry_for(product: Product, at: Size, entry: Unknown) -> Bool {
  product.components.get(at) is some(component)
    and is_unknown(product, at)
    and entry.component == component.name
    and entry.is_shipped == ships_unknown(product, at)
    and every name: Text {
      entry.licenses.has(name) == (component.licenses.has(name) and not product.licenses.has(name))
    }
}

spec fn lists_unknown(product: Product, entries: [Unknown]) -> Bool {
  (every entry in entries {
    any at in 0..product.components.size { is_entry_for(product, at, entry) }
  })
    and every at in 0..product.components.size {
      if is_unknown(product, at) {
        any entry in entries { is_entry_for(product, at, entry) }
      }
    }
}

// The first component is the product itself.
spec fn is_own_inside(product: Product, name: Str) -> Bool {
  any at in 1..product.components.size {
    product.components[at].name == name and product.components[at].origin == :own
  }
}

fn summarize(product: Product, candidates: [Outgoing]) -> Summary {
  claim every name: Text {
    result.acceptable.has(name) == is_allowed(product, candidates, name)
  }

  claim every name: Text {
    result.refused.any(each => each.outgoing == name) == is_refused(product, candidates, name)
  }

  claim lists_unknown(product, result.unknown)
  claim every name: Text { result.own.has(name) == is_own_inside(product, name) }

  // Counsel is never offered a license beside a shipped component that nobody has vetted.
  claim if result.unknown.any(entry => entry.is_shipped) { result.acceptable.is_empty() }

  var acceptable = List<Text>(), refused = List<Refusal>()
  for done, outgoing in candidates {
    invariant every name: Text {
      acceptable.has(name) == is_allowed(product, candidates[..done], name)
    }

    // The candidates so far that aren't acceptable are the ones that are listed as refused.
    invariant every name: Text {
      refused.any(each => each.outgoing == name) == is_refused(product, candidates[..done], name)
    }

    objections = product.under(outgoing.accepts).objections()
    if objections.is_empty() {
      acceptable.push(outgoing.name)
    } else {
      prove is_obstacle(product, outgoing.accepts, objections[0])
      refused.push(Refusal { outgoing: outgoing.name, objections: objections.size })
    }
  }

  prove if acceptable.size > 0 { is_allowed(product, candidates, acceptable[0]) }
  Summary { acceptable, refused, unknown: unknown_licenses(product), own: own_inside(product) }
}

// This has build tools too. They don't block approval, but counsel may want to look at them.
fn unknown_licenses(product: Product) -> List<Unknown> {
  claim lists_unknown(product, result)

  var found = List<Unknown>()
  for at, component in product.components {
    // No component so far that has an unknown license has been missed.
    invariant every done in 0..at {
      if is_unknown(product, done) {
        any entry in found { is_entry_for(product, done, entry) }
      }
    }

    if not product.has_unknown_license(component) { continue }
    found.push(Unknown {
      component: component.name,
      licenses: component.licenses.filter(name => not product.licenses.has(name)),
      is_shipped: product.is_shipped(at),
    })

    prove is_entry_for(product, at, found[found.size - 1])
  }

  found
}

// These bring no duties and have no findings, so this is where counsel can check that they're ours.
fn own_inside(product: Product) -> List<Text> {
  claim every name: Text { result.has(name) == is_own_inside(product, name) }

  var found = List<Text>()
  for at, component in product.components {
    if at > 0 and component.origin == :own { found.push(component.name) }
  }

  found
}

// ## One outgoing license

fn load(name: WithSlashes, outgoing: WithSlashes) -> Facts {
  db.snapshot(tx => proposals.find(edit tx, name, outgoing).load(edit tx))
}

fn list_objections(
  _: SignedIn<Text>,
  request: http.Request,
  name: WithSlashes,
  outgoing: WithSlashes,
  paging: Paging,
) -> Page<FindingView> {
  facts = load(name, outgoing)
  request.compute(() => {
    review = facts.review()
    finding_pages.page_of(review, review.objections(), paging)
  })
}

fn list_findings(
  _: SignedIn<Text>,
  request: http.Request,
  name: WithSlashes,
  outgoing: WithSlashes,
  paging: Paging,
) -> FindingsPage {
  facts = load(name, outgoing)
  request.compute(() => findings_page(facts.review(), paging))
}

data FindingsPage is Json { page: Flat<Page<FindingView>>, version: Text? }

// This has every borrowed component, so it shows which license each one is taken under.
fn findings_page(review: Review, paging: Paging) -> FindingsPage {
  claim (result.version is none) == any at in 0..review.product.components.size {
    is_obstacle(review.product, review.accepts, at)
  }

  claim if clearance.clear(review) is some(cleared) { result.version == cleared.version() }

  FindingsPage {
    page: Flat(finding_pages.page_of(review, review.product.borrowed(), paging)),
    version: clearance.clear(review).map(cleared => cleared.version()),
  }
}

// While there's an objection, some component has no license to be taken under. A list without its
// notices would look complete, so none is given.
fn list_notices(
  _: SignedIn<Text>,
  request: http.Request,
  name: WithSlashes,
  outgoing: WithSlashes,
) -> NoticeList {
  facts = load(name, outgoing)
  request.compute(() => {
    review = facts.review()
    if not review.is_acceptable() { fail proposals.not_acceptable() }
    NoticeList { notices: notices.combined(review) }
  })
}

fn show_notice_file(
  _: SignedIn<Text>,
  request: http.Request,
  name: WithSlashes,
  outgoing: WithSlashes,
) -> http.Response {
  facts = load(name, outgoing)
  http.text(200, request.compute(() => notice_file(names.from_path(name), facts.review())))
}

fn notice_file(name: Str, review: Review) -> Text {
  claim fails == any at in 0..review.product.components.size {
    is_obstacle(review.product, review.accepts, at)
  }

  if not review.is_acceptable() { fail proposals.not_acceptable() }
  notice_files.write(name, Inventory(review))
}
