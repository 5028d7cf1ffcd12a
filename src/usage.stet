// How a product uses one borrowed component under an outgoing license.
import json { Json }
import ./finding_pages
import ./findings
import ./notices
import ./rulings { Review }

// `duties` arrive under `license`, and `notices` are the texts that they require.
pub data Use is Json {
  ruling: Text,
  is_shipped: Bool,
  license: Text?,
  duties: List<Text>,
  notices: List<Text>,
}

pub fn use_of(review: Review, at: Size) -> Use {
  require at < review.product.components.size

  found = review.ruling(at)
  (ruling, is_shipped) = (finding_pages.ruling_name(found), review.product.is_shipped(at))
  :usable(license) = found
    else return Use { ruling, is_shipped, license: none, duties: [], notices: [] }

  duties = findings.weigh(review, at, license).duties.map(duty => duty.name)
  Use { ruling, is_shipped, license, duties, notices: required_texts(review, at, license) }
}

fn required_texts(review: Review, at: Size, name: Str) -> List<Text> {
  license = review.product.licenses.get(name) else panic("a usable license is a known one")
  if not notices.needs_notice(review, license, at) { return [] }

  if review.product.components[at].notice is some(own) and own != license.notice {
    [license.notice, own]
  } else {
    [license.notice]
  }
}
