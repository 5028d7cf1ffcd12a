// How a product uses one borrowed component under an outgoing license.
import json { Json }
import ./chains { has_chain }
import ./findings { arrives }
import ./notices { requires }
import ./rulings { Duty, Review, Ruling, ruling_name, shipping }

// A use without its notices, which would take gigabytes to copy for all of a large product's
// components. `license` is the one that's taken, if any is, and `duties` arrive under it.
pub data Outline { ruling: Ruling, is_shipped: Bool, license: Text?, duties: List<Text> }

pub fn outline_of(review: Review, at: Size) -> Outline {
  require at < review.product.components.size

  (ruling, is_shipped) = (review.ruling(at), review.product.is_shipped(at))
  :usable(license) = ruling else return Outline { ruling, is_shipped, license: none, duties: [] }

  duties = findings.weigh(review, at, license).duties.map(duty => duty.name)
  Outline { ruling, is_shipped, license, duties }
}

// A use as clients are shown it. `notices` are the texts that its duties require. The license's
// comes first, which is how a notices file tells it from the component's own.
pub data Use is Json {
  ruling: Text,
  is_shipped: Bool,
  license: Text?,
  duties: List<Text>,
  notices: List<Text>,
}

pub fn use_of(review: Review, at: Size) -> Use {
  require at < review.product.components.size
  claim result.ruling == ruling_name(review.ruling(at))
  claim result.is_shipped == has_chain(review.product.structure.contents, shipping, at)
  claim if review.ruling(at) is :usable(taken) {
    result.license == taken and every name: Text {
      result.duties.has(name)
        == any duty: Duty { duty.name == name and arrives(review, at, taken, duty) }
    }
  } else {
    result.license is none and result.duties.size == 0
  }

  claim every text: Text { result.notices.has(text) == requires(review, at, text) }
  claim if result.notices.first() is some(first) {
    result.license is some(taken)
      and review.product.licenses.get(taken) is some(terms)
      and first == terms.notice
  }

  Outline { ruling, is_shipped, license, duties } = outline_of(review, at)
  texts: List<Text> = match license {
    some(taken) => notices.required_texts(review, at, taken).map(text => copy text)
    none => []
  }

  Use { ruling: ruling_name(ruling), is_shipped, license, duties, notices: texts }
}
