// How a product uses one borrowed component under an outgoing license.
import json { Json }
import ./chains { has_chain }
import ./findings { arrives }
import ./notices { requires }
import ./rulings { Duty, Review, ruling_name, shipping }

// `duties` arrive under `license`, and `notices` are the texts that they require. The license's
// comes first, which is how a notices file tells it from the component's own.
pub data Use is Json {
  ruling: Text,
  is_shipped: Bool,
  license: Text?,
  duties: List<Text>,
  notices: List<Text>,
}

pub fn use_of(review: Review, at: Size) -> Use {
  require at < review.product.components.size
  claim result.ruling == ruling_name(review.ruling(at))
  claim result.is_shipped == has_chain(review.product.structure.contents, shipping, at)
  claim if review.ruling(at) is :usable(taken) {
    result.license == taken and every name: Text {
      result.duties.has(name)
        == any duty: Duty { duty.name == name and arrives(review, at, taken, duty) }
    }
  } else {
    result.license is none and result.duties.size == 0
  }

  claim every text: Text { result.notices.has(text) == requires(review, at, text) }
  claim if result.notices.first() is some(first) {
    result.license is some(taken)
      and review.product.licenses.get(taken) is some(terms)
      and first == terms.notice
  }

  found = review.ruling(at)
  (ruling, is_shipped) = (ruling_name(found), review.product.is_shipped(at))
  :usable(license) = found
    else return Use { ruling, is_shipped, license: none, duties: [], notices: [] }

  duties = findings.weigh(review, at, license).duties.map(duty => duty.name)
  texts = notices.required_texts(review, at, license).map(text => copy text)
  Use { ruling, is_shipped, license, duties, notices: texts }
}
