// A slow, plain reading of SPEC.md, which tries every path. It calls none of the server's code.
import json { Json }
import random { Rng }

pub data Duty { name: Text, crosses: List<Text>, needs_notice: Bool }
pub data License is Json { name: Text, duties: List<Text>, notice: Text }
pub data Part is Json { component: Text, link: Text }

pub data Component is Json {
  name: Text,
  origin: Text,
  licenses: List<Text>,
  notice: Text?,
  parts: List<Part>,
}

pub data Outgoing is Json { name: Text, accepts: List<Text> }

// All but the approvals and releases are in order of name. Every component of our own is a product.
pub data World {
  duties: List<Duty> = [],
  licenses: List<License> = [],
  policy: List<Outgoing> = [],
  components: List<Component> = [],
  approvals: List<Approval> = [],
  releases: List<Release> = [],
}

// ## Random worlds

pub const links: List<Text> = ["compiled_in", "run_separately", "build_only"]
pub const shipping_links: List<Text> = ["compiled_in", "run_separately"]

// Some of these differ only in case, or need escaping in a URL or in one of Postgres's arrays.
pub const duty_names: List<Text> = ["NULL", `d, "e"`, "null"]
pub const license_names: List<Text> = ["L1", "NULL", `l1 {\+}`]
pub const outgoing_names: List<Text> = ["Closed", "Open"]
pub const component_names: List<Text> = ["Z", "a/b+c", "app", "b&c d", "z"]

// Keeps each item `chances` times in four.
fn some_of(edit rng: Rng, items: [Text], chances: Int) -> List<Text> {
  var kept = List<Text>()
  for item in items {
    if rng.below(4) < chances { kept.push(item) }
  }

  kept
}

pub fn random_world(edit rng: Rng) -> World {
  var world = World {}
  for name in duty_names { world.duties.push(random_duty(edit rng, name)) }
  for name in license_names { world.licenses.push(random_license(edit rng, name)) }
  for name in outgoing_names { world.policy.push(random_outgoing(edit rng, name)) }
  for name in component_names { world.components.push(random_component(edit rng, name)) }
  world
}

// Several products share a few libraries, with few enough links that they don't all share them all.
pub fn sharing_world(edit rng: Rng) -> World {
  var world = random_world(edit rng)
  for edit component in world.components {
    if rng.below(6) == 0 {
      component = Component { ..component, origin: "own", licenses: [], notice: none }
    }

    rng.shuffle(edit component.parts)
    component.parts.truncate(2)
  }

  world
}

pub fn random_duty(edit rng: Rng, name: Str) -> Duty {
  Duty { name, crosses: some_of(edit rng, links, 2), needs_notice: rng.below(3) > 0 }
}

pub fn random_license(edit rng: Rng, name: Str) -> License {
  License { name, duties: some_of(edit rng, duty_names, 2), notice: "text {rng.below(4)}" }
}

pub fn random_outgoing(edit rng: Rng, name: Str) -> Outgoing {
  Outgoing { name, accepts: some_of(edit rng, duty_names, 2) }
}

pub fn random_component(edit rng: Rng, name: Str) -> Component {
  var parts = List<Part>()
  for component in component_names {
    for link in links {
      if rng.below(5) == 0 { parts.push(Part { component, link }) }
    }
  }

  if name == "app" or rng.below(6) == 0 {
    return Component { name, origin: "own", licenses: [], notice: none, parts }
  }

  var licenses = some_of(edit rng, license_names, 3)
  if rng.below(12) == 0 { licenses.push("l1") }  // Counsel never enters this one.
  rng.shuffle(edit licenses)
  notice: Text? = if rng.below(2) == 0 { "text {rng.below(6)}" } else { none }
  Component { name, origin: "borrowed", licenses, notice, parts }
}

// ## The rules

pub fn World.component(self, name: Str) -> Component {
  @components.first_where(each => each.name == name) else panic("no such component")
}

pub fn World.duty(self, name: Str) -> Duty {
  @duties.first_where(each => each.name == name) else panic("no such duty")
}

pub fn World.products(self) -> List<Text> {
  @components.filter(each => each.origin == "own").map(each => each.name)
}

pub fn World.has_path(
  self,
  so_far: List<Text>,
  target: Str,
  crosses: [Text],
  max_links: Int,
) -> Bool {
  here = so_far[so_far.size - 1]
  if here == target { return true }
  max_links > 0 and @component(here).parts.any(each => {
    crosses.has(each.link)
      and not so_far.has(each.component)
      and @has_path(so_far + [each.component], target, crosses, max_links - 1)
  })
}

fn World.reaches(self, product: Str, component: Component, crosses: [Text]) -> Bool {
  @has_path([product], component.name, crosses, @components.size)
}

fn World.borrowed(self, product: Str) -> List<Component> {
  @components.filter(each => each.origin == "borrowed" and @reaches(product, each, links))
}

fn World.unknown_licenses(self, component: Component) -> List<Text> {
  component.licenses.filter(name => not @licenses.any(license => license.name == name))
}

fn World.is_unknown(self, component: Component) -> Bool {
  component.licenses.is_empty() or not @unknown_licenses(component).is_empty()
}

// Returns the components of our own that the product contains, in order of name.
pub fn World.own_inside(self, product: Str) -> List<Text> {
  @products().filter(name => name != product and @reaches(product, @component(name), links))
}

// Returns the components of our own that contain this one through borrowed components alone.
pub fn World.users(self, name: Str) -> List<Text> {
  @products().filter(user => {
    // A path never visits a component twice, so this keeps it out of all the others of our own.
    visited = @products().filter(other => other != user) + [user]
    @has_path(visited, name, links, @components.size)
  })
}

// ## What the server should say

pub data Alternative is Json {
  license: Text,
  is_known: Bool,
  duties: List<Text>,
  refused: List<Text>,
}

// This leaves out the chains, since several may be right.
pub data Finding is Json {
  component: Text,
  ruling: Text,
  license: Text?,
  alternatives: List<Alternative>,
}

fn World.alternative(
  self,
  product: Str,
  outgoing: Outgoing,
  component: Component,
  name: Str,
) -> Alternative {
  entered = @licenses.filter(license => license.name == name)
  duties = entered
    .flat_map(license => license.duties)
    .filter(duty => @reaches(product, component, @duty(duty).crosses))
  refused = duties.filter(duty => not outgoing.accepts.has(duty))
  Alternative { license: name, is_known: not entered.is_empty(), duties, refused }
}

pub fn World.findings(self, product: Str, outgoing: Outgoing) -> List<Finding> {
  @borrowed(product).map(component => {
    alternatives = component.licenses.map(name => @alternative(product, outgoing, component, name))
    usable = alternatives.filter(each => each.is_known and each.refused.is_empty())
    ruling = if @is_unknown(component) and @reaches(product, component, shipping_links) {
      "unknown_license"
    } else if not usable.is_empty() {
      "usable"
    } else if alternatives.any(each => each.is_known) {
      "refused_duties"
    } else {
      "unknown_unshipped"
    }

    license: Text? = if ruling == "usable" { usable[0].license } else { none }
    Finding { component: component.name, ruling, license, alternatives }
  })
}

pub fn World.objections(self, product: Str, outgoing: Outgoing) -> List<Finding> {
  @findings(product, outgoing).filter(each => each.ruling is "unknown_license" | "refused_duties")
}

pub data Refusal is Json { outgoing: Text, objections: Int }
pub data Unknown is Json { component: Text, licenses: List<Text>, is_shipped: Bool }

pub data Summary is Json {
  acceptable: List<Text>,
  refused: List<Refusal>,
  unknown: List<Unknown>,
  own: List<Text>,
}

pub fn World.summary(self, product: Str) -> Summary {
  counts = @policy.map(each => Refusal {
    outgoing: each.name,
    objections: @objections(product, each).size,
  })

  Summary {
    acceptable: counts.filter(each => each.objections == 0).map(each => each.outgoing),
    refused: counts.filter(each => each.objections > 0),
    unknown: @borrowed(product).filter(each => @is_unknown(each)).map(each => Unknown {
      component: each.name,
      licenses: @unknown_licenses(each),
      is_shipped: @reaches(product, each, shipping_links),
    }),
    own: @own_inside(product),
  }
}

pub data Notice is Json { text: Text, components: List<Text> }

pub fn World.notices(self, product: Str, outgoing: Outgoing) -> List<Notice> {
  var required = List<(Text, Text)>(), texts = List<Text>()
  for finding in @findings(product, outgoing) {
    license = @licenses.first_where(each => finding.license == each.name) else continue
    if finding.duties_taken().any(duty => @duty(duty).needs_notice) {
      required.push((license.notice, finding.component))
      if @component(finding.component).notice is some(text) {
        required.push((text, finding.component))
      }
    }
  }

  for (text, _) in required { texts.push_unique(text) }
  texts.map(text => Notice {
    text,
    components: @components.map(each => each.name).filter(name => required.has((text, name))),
  })
}

fn Finding.duties_taken(self) -> List<Text> {
  @alternatives.filter(each => @license == each.license).flat_map(each => each.duties)
}

// ## Notices files

pub fn World.notice_file(self, subject: Str, product: Str, outgoing: Outgoing) -> Text {
  findings = @findings(product, outgoing)
  var copyrights: Text = "", license_texts: Text = ""
  for notice in @notices(product, outgoing) {
    var lines: Text = "", is_license_text = false
    for finding in findings.filter(each => notice.components.has(each.component)) {
      license =
        @licenses.first_where(each => finding.license == each.name) else panic("no such license")
      lines += "* {finding.component} ({license.name})\n"
      if license.notice == notice.text { is_license_text = true }
    }

    given = "\n{lines}\n{notice.text}\n"
    if is_license_text { license_texts += given } else { copyrights += given }
  }

  var file = "Third-party notices for {subject}\n"
  if copyrights != "" { file += "\n== Copyright notices ==\n{copyrights}" }
  if license_texts != "" { file += "\n== License texts ==\n{license_texts}" }
  file
}

// ## Approvals

// Where the server keeps a hash, this keeps a copy of all that README.md has an approval cover,
// which is `uses` and `notices`. Its changes are worked out from `components`.
pub data Approval {
  product: Text,
  outgoing: Text,
  uses: List<Use>,
  notices: List<Notice>,
  components: List<ComponentUse>,
}

pub data Use { component: Text, is_shipped: Bool, license: Text?, duties: List<Text> }

pub fn World.outgoing(self, name: Str) -> Outgoing {
  @policy.first_where(each => each.name == name) else panic("no such outgoing license")
}

pub fn World.new_approval(self, product: Str, outgoing: Str) -> Approval {
  uses = @findings(product, @outgoing(outgoing)).map(finding => Use {
    component: finding.component,
    is_shipped: @reaches(product, @component(finding.component), shipping_links),
    license: finding.license,
    duties: finding.duties_taken(),
  })

  notices = @notices(product, @outgoing(outgoing))
  Approval { product, outgoing, uses, notices, components: @component_uses(product, outgoing) }
}

pub fn Approval.is_for(self, product: Str, outgoing: Str) -> Bool {
  @product == product and @outgoing == outgoing
}

pub fn World.standing(self, product: Str, outgoing: Str) -> Text? {
  approved = try @approvals.first_where(each => each.is_for(product, outgoing))
  if not @products().has(product) { return "blocked" }
  if not @objections(product, @outgoing(outgoing)).is_empty() { return "blocked" }
  now = @new_approval(product, outgoing)
  if now.uses == approved.uses and now.notices == approved.notices { "current" } else { "changed" }
}

// ## Releases and changes

pub data Release { label: Text, shipped: Approval, notice_file: Text }

pub data ShownUse is Json {
  ruling: Text,
  is_shipped: Bool,
  license: Text?,
  duties: List<Text>,
  notices: List<Text>,
}

pub data ComponentUse is Json { component: Text, use: ShownUse }
pub data Change is Json { component: Text, change: Text, before: ShownUse?, after: ShownUse? }

pub fn World.releases_of(self, product: Str) -> List<Release> {
  @releases.filter(each => each.shipped.product == product)
}

pub fn World.component_uses(self, product: Str, outgoing: Str) -> List<ComponentUse> {
  @findings(product, @outgoing(outgoing)).map(finding => {
    component = @component(finding.component)
    var notices = List<Text>()
    if finding.duties_taken().any(duty => @duty(duty).needs_notice) {
      notices = @licenses.filter(each => finding.license == each.name).map(each => each.notice)
      if component.notice is some(text) { notices.push_unique(text) }
    }

    use = ShownUse {
      ruling: finding.ruling,
      is_shipped: @reaches(product, component, shipping_links),
      license: finding.license,
      duties: finding.duties_taken().sorted(),
      notices,
    }

    ComponentUse { component: component.name, use }
  })
}

pub fn changes(earlier: [ComponentUse], later: [ComponentUse]) -> List<Change> {
  var found = List<Change>()
  for component in component_names {
    before: ShownUse? = earlier.first_where(each => each.component == component)?.use
    after: ShownUse? = later.first_where(each => each.component == component)?.use
    change: Text = match (before, after) {
      (none, some(_)) => "added"
      (some(_), none) => "removed"
      (some(then), some(now)) if then != now => "changed"
      else => continue
    }

    found.push(Change { component, change, before, after })
  }

  found
}
