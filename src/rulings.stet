// Decides whether a product may go out under a license. All that matters about that license is
// `accepts`, the duties that the startup's policy will take on under it.
import json { Json }
import sql { Row }
import ./chains { Crossing, Structure, has_chain }

pub data Duty is Json, Row { name: Text, crosses: Crossing, needs_notice: Bool }

// `notice` has to be reproduced if a duty that needs a notice reaches the product.
pub data License { duties: List<Duty>, notice: Text }

pub type Origin = own | borrowed
pub Origin is Json
pub Origin is Row

// `licenses` are alternatives, in order of preference. `notice` is its copyright lines, say.
pub data Component is Json, Row { name: Text, origin: Origin, licenses: List<Text>, notice: Text? }

// The first component is the product itself. A license is known if it's in `licenses`.
pub data Product { components: List<Component>, structure: Structure, licenses: Map<Text, License> }
  where components.size == structure.contents.size

// A component is shipped if this reaches it.
pub const shipping = Crossing { compiled_in: true, run_separately: true, build_only: false }

pub type Ruling =
  | own_work
  | usable(Text)       // It's taken under this license.
  | unknown_unshipped  // None of its licenses is known, but it's only used for building.
  | unknown_license
  | refused_duties

pub fn Ruling.is_objection(self) -> Bool {
  match self {
    :unknown_license | :refused_duties => true
    :own_work | :usable(_) | :unknown_unshipped => false
  }
}

// ## The rules

pub spec fn is_clear_under(product: Product, accepts: Set<Text>, at: Size, name: Str) -> Bool {
  product.licenses.get(name) is some(license) and every duty in license.duties {
    if has_chain(product.structure.contents, duty.crosses, at) { accepts.has(duty.name) }
  }
}

pub spec fn ships_unknown(product: Product, at: Size) -> Bool {
  product.components.get(at) is some(component)
    and component.origin == :borrowed
    and has_chain(product.structure.contents, shipping, at)
    and (component.licenses.size == 0
      or any name in component.licenses { not product.licenses.has(name) })
}

// An unknown license is never a way around a known one's duties.
pub spec fn has_no_clear_license(product: Product, accepts: Set<Text>, at: Size) -> Bool {
  product.components.get(at) is some(component)
    and component.origin == :borrowed
    and (any name in component.licenses { product.licenses.has(name) })
    and every name in component.licenses { not is_clear_under(product, accepts, at, name) }
}

pub spec fn is_obstacle(product: Product, accepts: Set<Text>, at: Size) -> Bool {
  ships_unknown(product, at) or has_no_clear_license(product, accepts, at)
}

// ## The decision

pub fn Product.is_acceptable(self, accepts: Set<Text>) -> Bool {
  claim result == every at in 0..@components.size { not is_obstacle(self, accepts, at) }

  // Whatever we ship of other people's work, we know its terms and can meet them.
  claim every at, component in @components {
    if result and component.origin == :borrowed and has_chain(@structure.contents, shipping, at) {
      (every name in component.licenses { @licenses.has(name) })
        and any name in component.licenses { is_clear_under(self, accepts, at, name) }
    }
  }

  @objections(accepts).is_empty()
}

// Returns the numbers of the components that stand in the way.
pub fn Product.objections(self, accepts: Set<Text>) -> List<Size> {
  claim every at in result { at < @components.size }
  claim every at in 0..@components.size { result.has(at) == is_obstacle(self, accepts, at) }

  var found = List<Size>()
  for at in 0..@components.size {
    invariant every each in found { each < at }
    invariant every done in 0..at { found.has(done) == is_obstacle(self, accepts, done) }

    if @ruling(accepts, at).is_objection() { found.push(at) }
  }

  found
}

// Each component can be judged alone, since accepting one duty never rules out another.
pub fn Product.ruling(self, accepts: Set<Text>, at: Size) -> Ruling {
  require at < @components.size
  claim result.is_objection() == is_obstacle(self, accepts, at)
  claim (result is :unknown_license) == ships_unknown(self, at)
  claim (result is :own_work) == (@components[at].origin == :own)
  claim if result is :unknown_unshipped {
    not has_chain(@structure.contents, shipping, at)
      and every name in @components[at].licenses { not @licenses.has(name) }
  }

  claim if result is :usable(name) {
    @components[at].licenses.has(name) and is_clear_under(self, accepts, at, name)
  }

  component = @components[at]
  if component.origin == :own { return :own_work }
  if @is_shipped(at) and @has_unknown_license(component) { return :unknown_license }

  for name in component.licenses {
    if @licenses.get(name) is some(license) and @can_meet(license, accepts, at) {
      return :usable(name)
    }
  }

  if component.licenses.any(name => @licenses.has(name)) {
    :refused_duties
  } else {
    :unknown_unshipped
  }
}

// Returns the numbers of the components that aren't our own.
pub fn Product.borrowed(self) -> List<Size> {
  var found = List<Size>()
  for at, component in @components {
    if component.origin == :borrowed { found.push(at) }
  }

  found
}

pub fn Product.is_shipped(self, at: Size) -> Bool { @structure.reaches(shipping, at) }

pub fn Product.has_unknown_license(self, component: Component) -> Bool {
  component.origin == :borrowed
    and (component.licenses.is_empty() or component.licenses.any(name => not @licenses.has(name)))
}

fn Product.can_meet(self, license: License, accepts: Set<Text>, at: Size) -> Bool {
  require at < @components.size
  claim result == every duty in license.duties {
    if has_chain(@structure.contents, duty.crosses, at) { accepts.has(duty.name) }
  }

  license.duties.all(duty => not @structure.reaches(duty.crosses, at) or accepts.has(duty.name))
}
