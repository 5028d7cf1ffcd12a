// Explains a ruling: what each of a component's licenses would demand, and by which chains.
import ./chains { Part, Structure, end_of, has_chain, is_chain }
import ./rulings { Duty, Review, Ruling, shipping, ships_unknown }

// `duties` are those that would reach the product, and `refused` those that the policy won't take.
pub data Alternative { license: Text, is_known: Bool, duties: List<Duty>, refused: List<Duty> }

// A chain from the product to the component, and the refused duties that travel along it.
pub data Trail { duties: List<Duty>, chain: List<Part> }

pub data Finding {
  ruling: Ruling,
  alternatives: List<Alternative>,
  trails: List<Trail>,
  shipped_by: List<Part>?,  // The chain behind an objection to an unknown license.
}

// Whether the duty would reach the product if the component were taken under the license `name`.
pub spec fn arrives(review: Review, at: Size, name: Str, duty: Duty) -> Bool {
  review.product.licenses.get(name) is some(license)
    and license.duties.has(duty)
    and has_chain(review.product.structure.contents, duty.crosses, at)
}

spec fn is_refused(review: Review, at: Size, name: Str, duty: Duty) -> Bool {
  arrives(review, at, name, duty) and not review.accepts.has(duty.name)
}

spec fn are_real(trails: [Trail], structure: Structure, at: Size) -> Bool {
  every trail in trails {
    end_of(trail.chain) == at
      and trail.duties.size > 0
      and every duty in trail.duties { is_chain(structure.contents, duty.crosses, trail.chain) }
  }
}

spec fn shows(trails: [Trail], duty: Duty) -> Bool {
  any trail in trails { trail.duties.has(duty) }
}

pub fn explain(review: Review, at: Size) -> Finding {
  require at < review.product.components.size
  claim result.ruling == review.ruling(at)
  claim result.alternatives.map(each => each.license) == review.product.components[at].licenses
  claim every each in result.alternatives { each == weigh(review, at, each.license) }

  // Each refused duty of each license has a chain that it may travel, and no other duty is blamed.
  claim are_real(result.trails, review.product.structure, at)
  claim every duty: Duty {
    shows(result.trails, duty)
      == any name in review.product.components[at].licenses { is_refused(review, at, name, duty) }
  }

  claim (result.shipped_by is not none) == ships_unknown(review.product, at)
  claim if result.shipped_by is some(chain) {
    is_chain(review.product.structure.contents, shipping, chain) and end_of(chain) == at
  }

  // Nobody is told no without being shown why.
  claim if result.ruling.is_objection() { result.trails.size > 0 or result.shipped_by is not none }

  ruling = review.ruling(at)
  alternatives = review.product.components[at].licenses.map(name => weigh(review, at, name))
  trails = trace_duties(review.product.structure, alternatives.flat_map(each => each.refused), at)
  shipped_by = if ruling is :unknown_license {
    some(review.product.structure.chain_to(shipping, at))
  } else {
    none
  }

  // A known license that can't be met has a refused duty, and so a trail.
  prove every each in alternatives {
    if ruling is :refused_duties and each.is_known {
      each.refused.size > 0 and shows(trails, each.refused[0])
    }
  }

  Finding { ruling, alternatives, trails, shipped_by }
}

// Says what the component would demand if it were taken under the license `name`.
pub fn weigh(review: Review, at: Size, name: Str) -> Alternative {
  require at < review.product.components.size
  claim result.license == name and result.is_known == review.product.licenses.has(name)
  claim every duty: Duty { result.duties.has(duty) == arrives(review, at, name, duty) }
  claim every duty: Duty {
    result.refused.has(duty) == is_refused(review, at, name, duty)
  }

  license = review.product.licenses.get(name)
    else return Alternative { license: name, is_known: false, duties: [], refused: [] }

  duties = license.duties.filter(duty => review.product.structure.reaches(duty.crosses, at))
  refused = duties.filter(duty => not review.accepts.has(duty.name))
  Alternative { license: name, is_known: true, duties, refused }
}

// Duties that take the same chain share a trail, so there are eight at most, however many duties.
fn trace_duties(structure: Structure, duties: [Duty], at: Size) -> List<Trail> {
  require at < structure.contents.size
  proved require every duty in duties { has_chain(structure.contents, duty.crosses, at) }
  claim are_real(result, structure, at)
  claim every duty: Duty { shows(result, duty) == duties.has(duty) }

  var trails = List<Trail>()
  for duty in duties {
    chain = structure.chain_to(duty.crosses, at)
    match trails.find_where(trail => trail.chain == chain) {
      some(index) => trails[index].duties.push_unique(duty)
      none => trails.push(Trail { duties: [duty], chain })
    }
  }

  trails
}
