// Small products for the tests of the rules.
import ./chains { Crossing, Link, Part, Structure }
import ./rulings { Component, Duty, License, Product }

fn duty(name: Str, links: [Link], needs_notice: Bool = false) -> Duty {
  crosses = Crossing {
    compiled_in: links.has(:compiled_in),
    run_separately: links.has(:run_separately),
    build_only: links.has(:build_only),
  }

  Duty { name, crosses, needs_notice }
}

fn known_licenses() -> Map<Text, License> {
  credit = duty("credit", [:compiled_in, :run_separately], needs_notice: true)
  Map.of_pairs([
    ("MIT", License { duties: [credit], notice: "MIT text" }),
    ("GPL", License { duties: [credit, duty("share", [:compiled_in])], notice: "GPL text" }),
    ("NC", License { duties: [duty("no-profit", Link.all)], notice: "NC text" }),
  ])
}

pub fn borrowed(name: Str, licenses: List<Text>, notice: Text? = none) -> Component {
  Component { name, origin: :borrowed, licenses, notice }
}

// The product is number 0, and `components` are numbered from 1.
pub fn product_of(components: List<Component>, links: [(Size, Link, Size)]) -> Product {
  var contents = List<List<Part>>.filled(components.size + 1, [])
  for (container, link, component) in links { contents[container].push(Part { link, component }) }

  var all: List<Component> = [Component { name: "app", origin: :own, licenses: [], notice: none }]
  all.append(components)
  Product { components: all, structure: Structure.new(contents), licenses: known_licenses() }
}

pub fn compiled_in(components: List<Component>) -> Product {
  links = List<(Size, Link, Size)>.filled_by(components.size, i => (0, :compiled_in, i + 1))
  product_of(components, links)
}

pub fn product_with(link: Link, licenses: List<Text>) -> Product {
  product_of([borrowed("lib", licenses)], [(0, link, 1)])
}

pub fn closed_source() -> Set<Text> { Set.of<Text>(["credit"]) }
pub fn open_source() -> Set<Text> { Set.of<Text>(["credit", "share"]) }
