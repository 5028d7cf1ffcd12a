// What counsel approves: the borrowed components, the license that each is taken under, the duties
// that reach the product, and the notices. An approval keeps a hash of those.
import json { Json }
import sha256 { Sha256 }
import ./findings
import ./notices
import ./rulings { Review, is_obstacle }

// Only `clear` makes one, and an approval can't be saved without one.
pub type Clearance { pub readonly fingerprint: List<u8> }

pub fn clear(review: Review) -> Clearance? {
  claim (result is not none) == every at in 0..review.product.components.size {
    not is_obstacle(review.product, review.accepts, at)
  }

  if not review.is_acceptable() { return none }
  Clearance { fingerprint: fingerprint(review) }
}

pub type Standing =
  | current
  | changed  // The product is still acceptable, but it isn't what was approved.
  | blocked  // There's now an objection.

pub Standing is Json

pub fn standing(review: Review, approved: [u8]) -> Standing {
  claim (result == :blocked) == any at in 0..review.product.components.size {
    is_obstacle(review.product, review.accepts, at)
  }

  now = clear(review) else return :blocked
  if now.fingerprint == approved { :current } else { :changed }
}

// A change to what's hashed makes every stored approval `changed`.
data Use is Json { component: Text, is_shipped: Bool, license: Text?, duties: List<Text> }

fn fingerprint(review: Review) -> List<u8> {
  var hash = Sha256.new()
  for at in review.product.borrowed() { hash.add(json.encode(use_of(review, at))) }
  for notice in notices.combined(review) { hash.add(json.encode(notice)) }
  copy hash.digest()[..]
}

fn use_of(review: Review, at: Size) -> Use {
  (component, is_shipped) = (review.product.components[at].name, review.product.is_shipped(at))
  :usable(license) = review.ruling(at)
    else return Use { component, is_shipped, license: none, duties: [] }

  duties = findings.weigh(review, at, license).duties.map(duty => duty.name)
  Use { component, is_shipped, license, duties }
}
