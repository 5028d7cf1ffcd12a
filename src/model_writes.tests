// What each write does to the model's world. Like the model, this calls none of the server's code.
import json { Json }
import random { Rng }
import ./model { Component, Duty, License, Outgoing, Part, World }

// An import's entry. Its notice is none if it's left out, and `some(none)` if it's null.
pub data Entry is Json {
  name: Text,
  origin: Text,
  licenses: List<Text>,
  notice: Text??,
  parts: List<Part>,
}

pub fn full_entry(component: Component) -> Entry {
  Component { name, origin, licenses, notice, parts } = component
  Entry { name, origin, licenses, notice: some(notice), parts }
}

pub type Write =
  | set_duty(Duty)
  | remove_duty(Text)
  | set_license(License)
  | remove_license(Text)
  | set_outgoing(Outgoing)
  | remove_outgoing(Text)
  | set_component(Component)  // Its parts aren't sent.
  | remove_component(Text)
  | add_part(Text, Part)
  | remove_part(Text, Part)
  | import_all(listed: List<Entry>, overwrite: Bool)
  | approve(product: Text, outgoing: Text)
  | withdraw(product: Text, outgoing: Text)
  | release(product: Text, label: Text, outgoing: Text)

fn pick(edit rng: Rng, names: [Text]) -> Text { names[rng.below(names.size)] }

// This adds more often than it removes, so that the world doesn't empty.
pub fn random_write(edit rng: Rng, world: World) -> Write {
  (duty, license) = (pick(edit rng, model.duty_names), pick(edit rng, model.license_names))
  (outgoing, name) = (pick(edit rng, model.outgoing_names), pick(edit rng, model.component_names))
  link = Part {
    component: pick(edit rng, model.component_names),
    link: pick(edit rng, model.links),
  }

  match rng.below(26) {
    0..=2 => :set_duty(model.random_duty(edit rng, duty))
    3 => :remove_duty(duty)
    4..=6 => :set_license(model.random_license(edit rng, license))
    7 => :remove_license(license)
    8..=10 => :set_outgoing(model.random_outgoing(edit rng, outgoing))
    11 => :remove_outgoing(outgoing)
    12..=14 => :set_component(model.random_component(edit rng, name))
    15 => :remove_component(name)
    16..=18 => :add_part(name, link)
    19..=21 => {
      choices = parts_of(world, name) + [link]
      :remove_part(name, choices[rng.below(choices.size)])
    }
    22 => :approve(name, outgoing)
    23 => :withdraw(name, outgoing)
    else => {
      var listed: List<Component> = [model.random_component(edit rng, name)]
      if link.component != name {
        listed.push(model.random_component(edit rng, link.component))
      }

      :import_all(without_some_notices(edit rng, listed), rng.below(3) == 0)
    }
  }
}

// Most of these are of something that has been approved, since few would succeed otherwise.
pub fn random_release(edit rng: Rng, world: World) -> Write {
  var choices = world.approvals.map(each => (each.product, each.outgoing))
  choices.push((pick(edit rng, model.component_names), pick(edit rng, model.outgoing_names)))
  (product, outgoing) = choices[rng.below(choices.size)]
  :release(product, "v{rng.below(world.releases_of(product).size + 3)}", outgoing)
}

// Lists some of the world's components in any order, each as it's saved or with one difference.
pub fn random_lock_file(edit rng: Rng, world: World) -> List<Entry> {
  var listed = List<Component>()
  for saved in world.components {
    if rng.below(2) == 0 { listed.push(with_one_difference(edit rng, saved)) }
  }

  rng.shuffle(edit listed)
  without_some_notices(edit rng, listed)
}

fn without_some_notices(edit rng: Rng, components: [Component]) -> List<Entry> {
  var entries = components.map(full_entry)
  for edit entry in entries {
    if rng.below(3) == 0 { entry.notice = none }
  }

  entries
}

fn with_one_difference(edit rng: Rng, saved: Component) -> Component {
  var entry = saved
  other = model.random_component(edit rng, saved.name)
  rng.shuffle(edit entry.parts)
  match rng.below(9) {
    0 => _ = entry.parts.pop()
    1 => if not entry.parts.is_empty() { entry.parts[0].link = pick(edit rng, model.links) }
    2 => for each in other.parts { entry.parts.push_unique(each) }
    3 => if entry.origin == "borrowed" { entry.notice = other.notice }
    4 => if entry.origin == "borrowed" { entry.licenses = other.licenses }
    5 => entry.licenses.reverse()
    6 => {
      origin: Text = if entry.origin == "own" { "borrowed" } else { "own" }
      entry = Component { ..entry, origin, licenses: [], notice: none }
    }
    else => {}
  }

  entry
}

// Returns the status that the server should give. A write that's refused changes nothing.
pub fn apply(edit world: World, write: Write) -> Int {
  if refusal(world, write) is some(status) { return status }

  match write {
    :set_duty(duty) => put(edit world.duties, duty, each => each.name)
    :remove_duty(name) => world.duties.retain(each => each.name != name)
    :set_license(license) => put(edit world.licenses, license, each => each.name)
    :remove_license(name) => world.licenses.retain(each => each.name != name)
    :set_outgoing(outgoing) => put(edit world.policy, outgoing, each => each.name)
    :remove_outgoing(name) => world.policy.retain(each => each.name != name)
    :set_component(component) => {
      changed = Component { ..component, parts: parts_of(world, component.name) }
      put(edit world.components, changed, each => each.name)
    }
    :remove_component(name) => world.components.retain(each => each.name != name)
    :add_part(name, link) => for edit each in world.components {
      if each.name == name { each.parts.push_unique(link) }
    }
    :remove_part(name, link) => for edit each in world.components {
      if each.name == name { each.parts.retain(other => other != link) }
    }
    :import_all(listed, _) => for entry in listed {
      component = once_imported(world, entry)
      parts = Set.of(component.parts).keys()  // A link that's listed twice is one link.
      put(edit world.components, Component { ..component, parts }, each => each.name)
    }
    :approve(product, outgoing) => {
      world.approvals.retain(each => not each.is_for(product, outgoing))
      world.approvals.push(world.new_approval(product, outgoing))
    }
    :withdraw(product, outgoing) =>
      world.approvals.retain(each => not each.is_for(product, outgoing))
    :release(product, label, outgoing) => if world.releases_of(product)
        .all(each => each.label != label) {
      world.releases.push(model.Release {
        label,
        shipped: world.new_approval(product, outgoing),
        notice_file: world.notice_file("{product} {label}", product, world.outgoing(outgoing)),
      })
    }
  }

  match write {
    :set_duty(_) | :set_license(_) | :set_outgoing(_) | :set_component(_) | :approve(_, _) => 200
    :release(_, _, _) => 200
    else => 204
  }
}

fn refusal(world: World, write: Write) -> Int? {
  duties = world.duties.map(each => each.name)
  components = world.components.map(each => each.name)
  match write {
    :set_duty(_) | :set_component(_) => none
    :remove_duty(name) => {
      named =
        world.licenses.flat_map(each => each.duties) + world.policy.flat_map(each => each.accepts)
      unless(duties.has(name), 404) else unless(not named.has(name), 409)
    }
    :set_license(license) => unless(license.duties.all(duty => duties.has(duty)), 422)
    :remove_license(name) => unless(world.licenses.any(each => each.name == name), 404)
    :set_outgoing(outgoing) => unless(outgoing.accepts.all(duty => duties.has(duty)), 422)
    :remove_outgoing(name) => {
      unless(world.policy.any(each => each.name == name), 404)
        else unless(world.approvals.all(each => each.outgoing != name), 409)
    }
    :remove_component(name) => {
      in_others = world.components.filter(each => each.name != name).flat_map(each => each.parts)
      unless(components.has(name), 404)
        else unless(in_others.all(each => each.component != name), 409)
        else unless(world.approvals.all(each => each.product != name), 409)
    }
    :add_part(name, link) => unless(components.has(name) and components.has(link.component), 404)
    :remove_part(name, link) => unless(parts_of(world, name).has(link), 404)
    :import_all(listed, overwrite) => {
      known = components + listed.map(each => each.name)
      unless(listed.flat_map(each => each.parts).all(each => known.has(each.component)), 422)
        else unless(overwrite or first_clash(world, listed) is none, 409)
        else unless(overwrite or first_disowned(world, listed) is none, 409)
    }
    :approve(product, outgoing) => {
      unless(world.products().has(product) and world.policy.any(each => each.name == outgoing), 404)
        else unless(world.objections(product, world.outgoing(outgoing)).is_empty(), 409)
    }
    :withdraw(product, outgoing) =>
      unless(world.approvals.any(each => each.is_for(product, outgoing)), 404)
    :release(product, label, outgoing) => {
      unless(world.products().has(product) and world.policy.any(each => each.name == outgoing), 404)
        else unless(release_conflict(world, product, label, outgoing) is none, 409)
    }
  }
}

// Returns the code of a release's 409.
pub fn release_conflict(world: World, product: Str, label: Str, outgoing: Str) -> Text? {
  is_acceptable = world.objections(product, world.outgoing(outgoing)).is_empty()
  for earlier in world.releases_of(product).filter(each => each.label == label) {
    (then, now) = (earlier.shipped, world.new_approval(product, outgoing))
    is_same = then.outgoing == outgoing and then.uses == now.uses and then.notices == now.notices
    return if is_acceptable and is_same { none } else { "release_exists" }
  }

  if not is_acceptable { return "not_acceptable" }
  if world.standing(product, outgoing) == "current" { none } else { "not_approved" }
}

fn once_imported(world: World, entry: Entry) -> Component {
  Entry { name, origin, licenses, parts, .. } = entry
  notice: Text? = match entry.notice {
    some(given) => given
    none if origin == "own" => none
    none => world.components.first_where(each => each.name == name)?.notice
  }

  Component { name, origin, licenses, notice, parts }
}

// Returns the first entry that takes from a component with unlisted users, and the first of those.
pub fn first_clash(world: World, listed: [Entry]) -> (Size, Text)? {
  for index, entry in listed {
    saved = world.components.first_where(each => each.name == entry.name) else continue
    takes = saved.parts.any(each => not entry.parts.has(each))
      or Component { ..once_imported(world, entry), parts: saved.parts } != saved
    if saved.origin == "own" or not takes { continue }

    for user in world.users(entry.name) {
      if listed.all(each => each.name != user) { return (index, user) }
    }
  }

  none
}

// Returns the first entry that lists a component of our own as borrowed.
pub fn first_disowned(world: World, listed: [Entry]) -> Size? {
  listed.find_where(entry => entry.origin == "borrowed" and world.products().has(entry.name))
}

fn unless(is_allowed: Bool, status: Int) -> Int? {
  if is_allowed { none } else { status }
}

fn parts_of(world: World, name: Str) -> List<Part> {
  world.components.filter(each => each.name == name).flat_map(each => each.parts)
}

fn put<T: Copy + Owned>(edit items: List<T>, item: T, name_of: fn(T) -> Text) {
  items.retain(each => name_of(each) != name_of(item))
  items.insert(items.count(each => name_of(each) < name_of(item)), item)
}
