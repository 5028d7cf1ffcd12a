// Decides whether a product may go out under a license. All that matters about that license is
// `accepts`, the duties that the startup's policy will take on under it.
import json { Json }
import sql { Row }
import ./chains { Crossing, Link, Structure, has_chain }

pub data Duty is Json, Row { name: Text, crosses: Crossing, needs_notice: Bool }

// `notice` has to be reproduced if a duty that needs a notice reaches the product.
pub data License { duties: List<Duty>, notice: Text }

pub type Origin = own | borrowed
pub Origin is Json
pub Origin is Row

// `licenses` are alternatives, in order of preference. `notice` is its copyright lines, say.
pub data Component is Json, Row { name: Text, origin: Origin, licenses: List<Text>, notice: Text? }

// The first component is the product itself. A license is known if it's in `licenses`.
pub data Product { components: List<Component>, structure: Structure, licenses: Map<Text, License> }
  where components.size == structure.contents.size

// A component is shipped if this reaches it.
pub const shipping = Crossing { compiled_in: true, run_separately: true, build_only: false }

claim every link: Link { shipping.allows(link) == (link != :build_only) }

// Returns the numbers of the components that aren't our own.
pub fn Product.borrowed(self) -> List<Size> {
  claim every at: Size {
    result.has(at) == (at < @components.size and @components[at].origin == :borrowed)
  }

  var found = List<Size>()
  for at, component in @components {
    if component.origin == :borrowed { found.push(at) }
  }

  found
}

pub fn Product.is_shipped(self, at: Size) -> Bool { @structure.reaches(shipping, at) }

pub fn Product.has_unknown_license(self, component: Component) -> Bool {
  component.origin == :borrowed
    and (component.licenses.is_empty() or component.licenses.any(name => not @licenses.has(name)))
}

pub type Ruling =
  | own_work
  | usable(Text)       // It's taken under this license.
  | unknown_unshipped  // None of its licenses is known, but it's only used for building.
  | unknown_license
  | refused_duties

// Clients are shown these, and saved releases and approvals hold them.
pub table ruling_name(ruling: Ruling) -> Str {
  :own_work          => "own_work"
  :usable(_)         => "usable"
  :unknown_unshipped => "unknown_unshipped"
  :unknown_license   => "unknown_license"
  :refused_duties    => "refused_duties"
}

pub fn Ruling.is_objection(self) -> Bool {
  match self {
    :unknown_license | :refused_duties => true
    :own_work | :usable(_) | :unknown_unshipped => false
  }
}

// ## The rules

pub spec fn is_clear_under(product: Product, accepts: Set<Text>, at: Size, name: Str) -> Bool {
  product.licenses.get(name) is some(license) and every duty in license.duties {
    if has_chain(product.structure.contents, duty.crosses, at) { accepts.has(duty.name) }
  }
}

pub spec fn is_unknown(product: Product, at: Size) -> Bool {
  product.components.get(at) is some(component)
    and component.origin == :borrowed
    and (component.licenses.size == 0
      or any name in component.licenses { not product.licenses.has(name) })
}

pub spec fn ships_unknown(product: Product, at: Size) -> Bool {
  is_unknown(product, at) and has_chain(product.structure.contents, shipping, at)
}

// An unknown license is never a way around a known one's duties.
pub spec fn has_no_clear_license(product: Product, accepts: Set<Text>, at: Size) -> Bool {
  product.components.get(at) is some(component)
    and component.origin == :borrowed
    and (any name in component.licenses { product.licenses.has(name) })
    and every name in component.licenses { not is_clear_under(product, accepts, at, name) }
}

pub spec fn is_obstacle(product: Product, accepts: Set<Text>, at: Size) -> Bool {
  ships_unknown(product, at) or has_no_clear_license(product, accepts, at)
}

// ## The decision

// A product under one outgoing license. `barred` has the crossings of each license's refused
// duties. There are eight at most, so a component costs the same however many duties it has.
pub type Review {
  pub readonly product: read Product,
  pub readonly accepts: Set<Text>,
  barred: Map<Text, List<Crossing>>,
}
  claim every name: Text { @barred.has(name) == @product.licenses.has(name) }
  claim every name, crossings in @barred {
    @product.licenses.get(name) is some(license) and are_barred(crossings, license.duties, @accepts)
  }

spec fn are_barred(crossings: [Crossing], duties: [Duty], accepts: Set<Text>) -> Bool {
  (every duty in duties { accepts.has(duty.name) or crossings.has(duty.crosses) })
    and every crossing in crossings {
      any duty in duties { duty.crosses == crossing and not accepts.has(duty.name) }
    }
}

pub fn Product.under(self, take accepts: Set<Text>) -> Review {
  claim identical(result.product, self) and identical(result.accepts, old accepts)

  var barred = Map<Text, List<Crossing>>()
  for name, license in @licenses { barred[name] = barred_crossings(license.duties, accepts) }
  Review { product: self, accepts, barred }
}

fn barred_crossings(duties: [Duty], accepts: Set<Text>) -> List<Crossing> {
  claim are_barred(result, duties, accepts)

  var crossings = List<Crossing>()
  for duty in duties {
    if not accepts.has(duty.name) { crossings.push_unique(duty.crosses) }
  }

  crossings
}

pub fn Review.is_acceptable(self) -> Bool {
  claim result
    == every at in 0..@product.components.size { not is_obstacle(@product, @accepts, at) }

  // Whatever we ship of other people's work, we know its terms and can meet them.
  claim every at, component in @product.components {
    if result
        and component.origin == :borrowed
        and has_chain(@product.structure.contents, shipping, at) {
      (every name in component.licenses { @product.licenses.has(name) })
        and any name in component.licenses { is_clear_under(@product, @accepts, at, name) }
    }
  }

  @objections().is_empty()
}

// Returns the numbers of the components that stand in the way.
pub fn Review.objections(self) -> List<Size> {
  claim every at in result { at < @product.components.size }
  claim every at in 0..@product.components.size {
    result.has(at) == is_obstacle(@product, @accepts, at)
  }

  var found = List<Size>()
  for at in 0..@product.components.size {
    invariant every each in found { each < at }

    if @ruling(at).is_objection() { found.push(at) }
  }

  found
}

// Each component can be judged alone, since accepting one duty never rules out another.
pub fn Review.ruling(self, at: Size) -> Ruling {
  require at < @product.components.size
  claim result.is_objection() == is_obstacle(@product, @accepts, at)
  claim (result is :unknown_license) == ships_unknown(@product, at)
  claim (result is :own_work) == (@product.components[at].origin == :own)
  claim if result is :unknown_unshipped {
    not has_chain(@product.structure.contents, shipping, at)
      and every name in @product.components[at].licenses { not @product.licenses.has(name) }
  }

  claim if result is :usable(name) {
    @product.components[at].licenses.has(name) and is_clear_under(@product, @accepts, at, name)
  }

  // A license is never passed over for one that the developer listed after it.
  claim if result is :usable(name) {
    every index, other in @product.components[at].licenses {
      if is_clear_under(@product, @accepts, at, other) {
        @product.components[at].licenses[..index + 1].has(name)
      }
    }
  }

  component = @product.components[at]
  if component.origin == :own { return :own_work }
  if @product.is_shipped(at) and @product.has_unknown_license(component) { return :unknown_license }

  for name in component.licenses {
    if @can_meet(name, at) { return :usable(name) }
  }

  if component.licenses.any(name => @product.licenses.has(name)) {
    :refused_duties
  } else {
    :unknown_unshipped
  }
}

fn Review.can_meet(self, name: Str, at: Size) -> Bool {
  require at < @product.components.size
  claim result == is_clear_under(@product, @accepts, at, name)

  crossings = @barred.get(name) else return false
  not crossings.any(crossing => @product.structure.reaches(crossing, at))
}
