// What the service says about a product. Each reply comes from one snapshot of the database, and is
// worked out after that has ended, so that it doesn't hold a connection.
import json { Json }
import server/db
import server/http { SignedIn, WithSlashes }
import server/verbs { Verbs }
import ./names
import ./policy { Outgoing }
import ./products
import ./rulings { Product }

pub fn add_routes(edit router: http.Router<Text>) {
  router.read("GET /products/:name*", show_summary)
}

data Refusal is Json { outgoing: Text, objections: Int }

// `licenses` is empty if nobody has recorded one.
data Unknown is Json { component: Text, licenses: List<Text>, is_shipped: Bool }

data Summary is Json { acceptable: List<Text>, refused: List<Refusal>, unknown: List<Unknown> }

fn show_summary(_: SignedIn<Text>, request: http.Request, name: WithSlashes) -> Summary {
  (product, candidates) = db.snapshot(tx => {
    id = products.id_of(edit tx, names.from_path(name))
    (products.load(edit tx, id), policy.all_outgoing(edit tx))
  })

  request.compute(() => summarize(product, candidates))
}

fn summarize(product: Product, candidates: [Outgoing]) -> Summary {
  var acceptable = List<Text>(), refused = List<Refusal>()
  for outgoing in candidates {
    objections = product.objections(outgoing.accepts).size
    if objections == 0 {
      acceptable.push(outgoing.name)
    } else {
      refused.push(Refusal { outgoing: outgoing.name, objections })
    }
  }

  Summary { acceptable, refused, unknown: unknown_licenses(product) }
}

// This has build tools too. They don't block approval, but counsel may want to look at them.
fn unknown_licenses(product: Product) -> List<Unknown> {
  var found = List<Unknown>()
  for at, component in product.components {
    if not product.has_unknown_license(component) { continue }
    found.push(Unknown {
      component: component.name,
      licenses: component.licenses.filter(name => not product.licenses.has(name)),
      is_shipped: product.is_shipped(at),
    })
  }

  found
}
