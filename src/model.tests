// A slow, plain reading of SPEC.md, which tries every path. It calls none of the server's code.
import json { Json }
import random { Rng }

pub data Duty { name: Text, crosses: List<Text>, needs_notice: Bool }
pub data License { name: Text, duties: List<Text>, notice: Text }
pub data Part is Json { component: Text, link: Text }

pub data Component is Json {
  name: Text,
  origin: Text,
  licenses: List<Text>,
  notice: Text?,
  parts: List<Part>,
}

// The product is "app".
pub data World { duties: List<Duty>, licenses: List<License>, components: List<Component> }

const links: List<Text> = ["compiled_in", "run_separately", "build_only"]
pub const shipping_links: List<Text> = ["compiled_in", "run_separately"]
pub const duty_names: List<Text> = ["d1", "d2", "d3"]
const component_names: List<Text> = ["Z", "a", "app", "b", "c"]

// Keeps each item `chances` times in four.
pub fn some_of(edit rng: Rng, items: [Text], chances: Int) -> List<Text> {
  var kept = List<Text>()
  for item in items {
    if rng.below(4) < chances { kept.push(item) }
  }

  kept
}

pub fn random_world(edit rng: Rng) -> World {
  var world = World { duties: [], licenses: [], components: [] }
  for name in duty_names {
    world.duties.push(Duty {
      name,
      crosses: some_of(edit rng, links, 2),
      needs_notice: rng.below(3) > 0,
    })
  }

  for name in ["L1", "L2", "L3"] {
    world.licenses.push(License {
      name,
      duties: some_of(edit rng, duty_names, 2),
      notice: "text {rng.below(4)}",
    })
  }

  for name in component_names { world.components.push(random_component(edit rng, name)) }
  world
}

fn random_component(edit rng: Rng, name: Str) -> Component {
  var parts = List<Part>()
  for component in component_names {
    for link in links {
      if rng.below(5) == 0 { parts.push(Part { component, link }) }
    }
  }

  if name == "app" or rng.below(6) == 0 {
    return Component { name, origin: "own", licenses: [], notice: none, parts }
  }

  var licenses = some_of(edit rng, ["L1", "L2", "L3"], 3)
  if rng.below(12) == 0 { licenses.push("Mystery") }
  rng.shuffle(edit licenses)
  notice: Text? = if rng.below(2) == 0 { "text {rng.below(6)}" } else { none }
  Component { name, origin: "borrowed", licenses, notice, parts }
}

pub fn World.component(self, name: Str) -> Component {
  @components.first_where(each => each.name == name) else panic("no such component")
}

pub fn World.duty(self, name: Str) -> Duty {
  @duties.first_where(each => each.name == name) else panic("no such duty")
}

fn World.has_path(self, so_far: List<Text>, target: Str, crosses: [Text]) -> Bool {
  here = so_far[so_far.size - 1]
  here == target or @component(here).parts.any(each => {
    crosses.has(each.link)
      and not so_far.has(each.component)
      and @has_path(so_far + [each.component], target, crosses)
  })
}

fn World.reaching(self, component: Component, license: License) -> List<Text> {
  license.duties.filter(duty => @has_path(["app"], component.name, @duty(duty).crosses))
}

fn World.offered(self, component: Component) -> List<License> {
  component.licenses.flat_map(name => @licenses.filter(license => license.name == name))
}

fn World.usable(self, component: Component, accepts: [Text]) -> List<License> {
  @offered(component)
    .filter(license => @reaching(component, license).all(duty => accepts.has(duty)))
}

fn World.borrowed(self) -> List<Component> {
  @components.filter(each => each.origin == "borrowed" and @has_path(["app"], each.name, links))
}

pub fn World.objections(self, accepts: [Text]) -> List<Text> {
  @borrowed()
    .filter(component => {
      known = @offered(component).size
      is_unknown = known == 0 or known < component.licenses.size
      (is_unknown and @has_path(["app"], component.name, shipping_links))
        or (known > 0 and @usable(component, accepts).is_empty())
    })
    .map(component => component.name)
}

// Returns them sorted.
pub fn World.notices(self, accepts: [Text]) -> List<Text> {
  var texts = List<Text>()
  for component in @borrowed() {
    usable = @usable(component, accepts)
    license = usable.first() else continue
    if @reaching(component, license).any(duty => @duty(duty).needs_notice) {
      texts.push_unique(license.notice)
      if component.notice is some(text) { texts.push_unique(text) }
    }
  }

  texts.sorted()
}
