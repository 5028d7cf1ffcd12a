// What counsel approves: the borrowed components, the license that each is taken under, the duties
// that reach the product, and the notices. An approval keeps a hash of those.
import json { Json }
import sha256 { Sha256 }
import ./findings
import ./notices
import ./rulings { Product, is_obstacle }

// Only `clear` makes one, and an approval can't be saved without one.
pub type Clearance { pub readonly fingerprint: List<u8> }

pub fn clear(product: Product, accepts: Set<Text>) -> Clearance? {
  claim (result is not none)
    == every at in 0..product.components.size { not is_obstacle(product, accepts, at) }

  if not product.is_acceptable(accepts) { return none }
  Clearance { fingerprint: fingerprint(product, accepts) }
}

pub type Standing =
  | current
  | changed  // The product is still acceptable, but it isn't what was approved.
  | blocked  // There's now an objection.

pub Standing is Json

pub fn standing(product: Product, accepts: Set<Text>, approved: [u8]) -> Standing {
  claim (result == :blocked)
    == any at in 0..product.components.size { is_obstacle(product, accepts, at) }

  now = clear(product, accepts) else return :blocked
  if now.fingerprint == approved { :current } else { :changed }
}

// A change to what's hashed makes every stored approval `changed`.
data Use is Json { component: Text, is_shipped: Bool, license: Text?, duties: List<Text> }

fn fingerprint(product: Product, accepts: Set<Text>) -> List<u8> {
  var hash = Sha256.new()
  for at in product.borrowed() { hash.add(json.encode(use_of(product, accepts, at))) }
  for notice in notices.combined(product, accepts) { hash.add(json.encode(notice)) }
  copy hash.digest()[..]
}

fn use_of(product: Product, accepts: Set<Text>, at: Size) -> Use {
  (component, is_shipped) = (product.components[at].name, product.is_shipped(at))
  :usable(license) = product.ruling(accepts, at)
    else return Use { component, is_shipped, license: none, duties: [] }

  duties = findings.weigh(product, accepts, at, license).duties.map(duty => duty.name)
  Use { component, is_shipped, license, duties }
}
