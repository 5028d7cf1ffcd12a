// Expects the server's replies to be those of the model.
import format
import json { Json }
import server/scenarios { TestClient }
import ./model { Component, Finding, License, Notice, Outgoing, Part, Summary, World }
import ./model_writes { Write }
import ./scenes { Team, duty_body }

// ## Writes

pub fn enter_world(team: Team, world: World) {
  for duty in world.duties {
    team.set_duty(duty.name, duty.crosses.map(link => link[..]), duty.needs_notice)
  }

  for license in world.licenses {
    team.set_license(license.name, license.duties, license.notice)
  }

  for outgoing in world.policy { team.set_outgoing(outgoing.name, outgoing.accepts) }

  entries = world.components.map(model_writes.full_entry)
  expect team.send_import(entries, overwrite: true).status() == 204
}

// Makes the write on the server and in the model, and returns the status that both gave.
pub fn write_both(team: Team, edit world: World, write: Write) -> Int {
  reply = match write {
    :set_duty(duty) => team.counsel.put(
      path_of("duties", duty.name),
      duty_body(duty.crosses.map(link => link[..]), duty.needs_notice),
    )
    :remove_duty(name) => team.counsel.delete(path_of("duties", name))
    :set_license(license) => team.counsel.put(
      path_of("licenses", license.name),
      json.object().put("duties", license.duties.reversed()).put("notice", license.notice).finish(),
    )
    :remove_license(name) => team.counsel.delete(path_of("licenses", name))
    :set_outgoing(outgoing) => team.counsel.put(
      path_of("policy", outgoing.name),
      json.object().put("accepts", outgoing.accepts).finish(),
    )
    :remove_outgoing(name) => team.counsel.delete(path_of("policy", name))
    :set_component(component) =>
      team.dev.put(path_of("components", component.name), json.encode(description(component)))
    :remove_component(name) => team.dev.delete(path_of("components", name))
    :add_part(name, link) => team.dev.put(path_of_part(name, link), "")
    :remove_part(name, link) => team.dev.delete(path_of_part(name, link))
    :import_all(listed, overwrite) => team.send_import(listed, overwrite)
    :approve(product, outgoing) => team.counsel.put("{path_under(product, outgoing)}/approval", "")
    :withdraw(product, outgoing) => team.counsel.delete("{path_under(product, outgoing)}/approval")
    :release(product, label, outgoing) =>
      team.dev.put(path_of_release(product, label), scenes.release_body(outgoing))
  }

  status = model_writes.apply(edit world, write)
  expect reply.status() == status
  if status == 409 and write is :import_all(listed, _) {
    if model_writes.first_clash(world, listed) is some((index, user)) {
      scenes.expect_clash(reply, index, listed[index].name, user)
    } else {
      index = model_writes.first_disowned(world, listed) else panic("it has no other 409")
      scenes.expect_own_component(reply, index, listed[index].name)
    }
  }

  if status == 409 and write is :release(product, label, outgoing) {
    expect model_writes.release_conflict(world, product, label, outgoing) == reply.text_at("code")
  }

  status
}

data Description is Json { origin: Text, licenses: List<Text>, notice: Text? }

fn description(component: Component) -> Description {
  Description { origin: component.origin, licenses: component.licenses, notice: component.notice }
}

fn path_of(list: Str, name: Str) -> Text { "/{list}/{name.percent_encode()}" }

fn path_of_part(container: Str, link: Part) -> Text {
  "{path_of("components", container)}{path_of("parts", link.component)}/{link.link}"
}

fn path_under(product: Str, outgoing: Str) -> Text {
  path_of("products", product) + path_of("under", outgoing)
}

fn path_of_release(product: Str, label: Str) -> Text {
  path_of("products", product) + path_of("releases", label)
}

// ## What's saved

// A report only shows the rows that bear on it, so this reads them all back.
pub fn expect_saved(client: TestClient, world: World) {
  expect listed<License>(client, "/licenses") == world.licenses
  expect json.decode<List<Outgoing>>(client.get("/policy").json_at("outgoing")) == world.policy

  duties = listed<SavedDuty>(client, "/duties").map(duty => model.Duty {
    name: duty.name,
    crosses: model.links.filter(link => duty.crosses[link]),
    needs_notice: duty.needs_notice,
  })

  expect duties == world.duties

  components = listed<SavedComponent>(client, "/components")
  expect components.map(each => (each.name, each.description.value))
    == world.components.map(each => (each.name, description(each)))

  expect listed<Link>(client, "/parts") == links_in(world)
}

// Every page but the last is full, wherever the pages fall among the containers.
pub fn expect_pages_of_links(client: TestClient, world: World, limit: Int) {
  var after: Text? = ""
  for expected in links_in(world).chunks(limit) {
    cursor = after else panic("the list ended early")
    page = json.decode<Page>(client.get("/parts?limit={limit}&after={cursor}").body)
    expect page.items.map(item => item.decode<Link>()) == expected
    after = page.next
  }

  expect after is none or links_in(world).is_empty()
}

fn links_in(world: World) -> List<Link> {
  links = world.components.flat_map(whole => whole.parts.map(each => Link {
    container: whole.name,
    link: each.link,
    component: each.component,
  }))

  links.sorted_by(each => (each.container[..], each.component[..], each.link[..]))
}

data SavedDuty is Json { name: Text, crosses: Map<Text, Bool>, needs_notice: Bool }
data SavedComponent is Json { name: Text, description: format.Flat<Description> }

fn listed<T: Json + Owned>(client: TestClient, path: Str) -> List<T> {
  json.decode<List<T>>(client.get(path).json_at("items"))
}

// ## Reports

data Page is Json { items: List<json.RawJson>, next: Text?, version: Text? }

// The pages are small, so that most lists take several.
fn all_items(client: TestClient, path: Str, has_version: Bool) -> List<json.RawJson> {
  var items = List<json.RawJson>(), after: Text = ""
  loop {
    page = json.decode<Page>(client.get("{path}?limit=2&after={after}").body)
    expect page.items.size <= 2 and page.next != after
    expect (page.version is not none) == has_version
    items.extend(page.items)
    after = page.next else return items
  }
}

data NoticeList is Json { notices: List<Notice> }

// Reads every report on every product, under every outgoing license.
pub fn expect_reports(client: TestClient, world: World) {
  for product in world.products() {
    summary = client.get(path_of("products", product))
    expect json.decode<Summary>(summary.body) == world.summary(product)

    for outgoing in world.policy {
      (path, objections) = (path_under(product, outgoing.name), world.objections(product, outgoing))
      for (list, expected) in [
        ("findings", world.findings(product, outgoing)),
        ("objections", objections),
      ] {
        items = all_items(client, "{path}/{list}", list == "findings" and objections.is_empty())
        expect items.map(item => item.decode<Finding>()) == expected
        for at, item in items {
          expect_reasons(world, product, expected[at], item.decode<Reasons>())
        }
      }

      (reply, file) = (client.get("{path}/notices"), client.get("{path}/notices.txt"))
      if objections.is_empty() {
        expect json.decode<NoticeList>(reply.body).notices == world.notices(product, outgoing)
        expect file.body == world.notice_file(product, product, outgoing)
      } else {
        expect reply.status() == 409
        expect file.status() == 409 and file.body == reply.body
      }
    }
  }
}

data Link is Json { container: Text, link: Text, component: Text }
data Chain is Json { duties: List<Text>, links: List<Link> }
data Reasons is Json { chains: List<Chain>, shipped_by: List<Link>? }

// Each refused duty has exactly one chain, and so does a shipped component's unknown license.
fn expect_reasons(world: World, product: Str, finding: Finding, shown: Reasons) {
  refused = Set.of(finding.alternatives.flat_map(each => each.refused)).keys()
  expect shown.chains.flat_map(chain => chain.duties).sorted() == refused.sorted()
  for chain in shown.chains {
    expect not chain.duties.is_empty()
    for duty in chain.duties {
      expect_shortest_chain(
        world,
        product,
        chain.links,
        finding.component,
        world.duty(duty).crosses,
      )
    }
  }

  expect (shown.shipped_by is not none) == (finding.ruling == "unknown_license")
  if shown.shipped_by is some(links) {
    expect_shortest_chain(world, product, links, finding.component, model.shipping_links)
  }
}

fn expect_shortest_chain(world: World, product: Str, links: [Link], target: Str, crosses: [Text]) {
  var here: Text = product
  for step in links {
    expect step.container == here and crosses.has(step.link)
    expect world.component(here).parts.has(Part { component: step.component, link: step.link })
    here = step.component
  }

  expect here == target and not world.has_path([product], target, crosses, links.size - 1)
}

// ## Approvals

// This also asks about the products and licenses that have no approval.
pub fn expect_standings(client: TestClient, world: World) {
  for product in Set.of(world.products() + world.approvals.map(each => each.product)) {
    for outgoing in model.outgoing_names {
      reply = client.get("{path_under(product, outgoing)}/approval")
      match world.standing(product, outgoing) {
        some(standing) => expect reply.text_at("standing") == standing
        none => expect reply.status() == 404
      }
    }
  }
}

// ## Releases and changes

fn decoded_items<T: Json + Owned>(client: TestClient, path: Str) -> List<T> {
  all_items(client, path, false).map(item => item.decode<T>())
}

fn expect_changes_since(client: TestClient, world: World, path: Str, then: model.Approval) {
  if world.products().has(then.product) and world.policy.any(each => each.name == then.outgoing) {
    now = world.component_uses(then.product, then.outgoing)
    expect decoded_items<model.Change>(client, path) == model.changes(then.components, now)
  } else {
    expect client.get(path).status() == 404
  }
}

pub fn expect_approval_changes(client: TestClient, world: World) {
  for given in world.approvals {
    path = "{path_under(given.product, given.outgoing)}/approval"
    expect_changes_since(client, world, "{path}/changes", given)

    // Whatever the model says, counsel is never told `changed` and then shown nothing.
    if client.get(path).text_at("standing") == "changed" {
      expect client.get("{path}/changes").int_at("items.size") > 0
    }
  }
}

data Labeled is Json { label: Text, outgoing: Text }

// `other` is a release of the same product, to compare this one with.
pub fn expect_release(
  client: TestClient,
  world: World,
  release: model.Release,
  other: model.Release,
) {
  (shipped, product) = (release.shipped, release.shipped.product)
  expect decoded_items<Labeled>(client, "{path_of("products", product)}/releases")
    == world.releases_of(product)
      .map(each => Labeled { label: each.label, outgoing: each.shipped.outgoing })

  path = path_of_release(product, release.label)
  expect json.decode<NoticeList>(client.get("{path}/notices").body).notices == shipped.notices
  expect client.get("{path}/notices.txt").body == release.notice_file
  expect decoded_items<model.ComponentUse>(client, "{path}/components") == shipped.components
  expect listed<model.Change>(client, "{path}/changes?to={other.label}")
    == model.changes(shipped.components, other.shipped.components)
  expect_changes_since(client, world, "{path}/changes", shipped)
}
