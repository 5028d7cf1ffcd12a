// Expects the server's replies to be those of the model.
import json { Json }
import server/scenarios { TestClient }
import ./model { Finding, Notice, Outgoing, Part, Summary, World }

data Page { items: List<json.RawJson>, next: Text? }
Page is Json

// The pages are small, so that most lists take several.
fn all_items(client: TestClient, path: Str) -> List<json.RawJson> {
  var items = List<json.RawJson>(), after: Text = ""
  loop {
    page = json.decode<Page>(client.get("{path}?limit=2&after={after}").body)
    expect page.items.size <= 2 and page.next != after
    items.extend(page.items)
    after = page.next else return items
  }
}

fn path_under(product: Str, outgoing: Str) -> Text {
  "/products/{product.percent_encode()}/under/{outgoing.percent_encode()}"
}

data NoticeList is Json { notices: List<Notice> }

// Reads every report on every product, under every outgoing license.
pub fn expect_reports(client: TestClient, world: World) {
  for product in world.products() {
    summary = client.get("/products/{product.percent_encode()}")
    expect json.decode<Summary>(summary.body) == world.summary(product)

    for outgoing in world.policy {
      (path, objections) = (path_under(product, outgoing.name), world.objections(product, outgoing))
      for (list, expected) in [
        ("findings", world.findings(product, outgoing)),
        ("objections", objections),
      ] {
        items = all_items(client, "{path}/{list}")
        expect items.map(item => item.decode<Finding>()) == expected
        for at, item in items {
          expect_reasons(world, product, expected[at], item.decode<Reasons>())
        }
      }

      reply = client.get("{path}/notices")
      if objections.is_empty() {
        expect json.decode<NoticeList>(reply.body).notices == world.notices(product, outgoing)
      } else {
        expect reply.status() == 409
      }
    }
  }
}

data Link is Json { container: Text, link: Text, component: Text }
data Chain is Json { duties: List<Text>, links: List<Link> }
data Reasons is Json { chains: List<Chain>, shipped_by: List<Link>? }

// Each refused duty has exactly one chain, and so does a shipped component's unknown license.
fn expect_reasons(world: World, product: Str, finding: Finding, shown: Reasons) {
  refused = Set.of(finding.alternatives.flat_map(each => each.refused)).keys()
  expect shown.chains.flat_map(chain => chain.duties).sorted() == refused.sorted()
  for chain in shown.chains {
    expect not chain.duties.is_empty()
    for duty in chain.duties {
      expect_shortest_chain(
        world,
        product,
        chain.links,
        finding.component,
        world.duty(duty).crosses,
      )
    }
  }

  expect (shown.shipped_by is not none) == (finding.ruling == "unknown_license")
  if shown.shipped_by is some(links) {
    expect_shortest_chain(world, product, links, finding.component, model.shipping_links)
  }
}

fn expect_shortest_chain(world: World, product: Str, links: [Link], target: Str, crosses: [Text]) {
  var here: Text = product
  for step in links {
    expect step.container == here and crosses.has(step.link)
    expect world.component(here).parts.has(Part { component: step.component, link: step.link })
    here = step.component
  }

  expect here == target and not world.has_path([product], target, crosses, links.size - 1)
}
