// A proposal is a product of our own under one of the policy's outgoing licenses. It's what a
// report judges, what counsel approves and what a developer releases.
import error
import server/db { Tx }
import server/http { WithSlashes }
import ./names { Name }
import ./policy { Outgoing }
import ./products
import ./rulings { Product, Review }

// Finding one is quick, so a route can look for its other refusals before it calls `load`.
pub data Proposal { product_id: Int, outgoing: Outgoing }

// Finds the one in a path. A missing product is reported before anything about the license.
pub fn find(edit tx: Tx, name: WithSlashes, outgoing: WithSlashes) -> Proposal {
  product_id = products.own_id(edit tx, names.from_path(name))
  for_product(edit tx, product_id, names.from_path(outgoing))
}

pub fn for_product(edit tx: Tx, product_id: Int, outgoing: Name) -> Proposal {
  Proposal { product_id, outgoing: policy.find_outgoing(edit tx, outgoing) }
}

// All that's needed to judge a proposal, so that can be done after its transaction has ended.
pub data Facts { product: Product, accepts: Set<Text> }

// This can briefly take most of a request's memory, so call it before reading an inventory.
pub fn Proposal.load(self, edit tx: Tx) -> Facts {
  Facts { product: products.load(edit tx, @product_id), accepts: @outgoing.accepts }
}

pub fn Facts.review(self) -> Review { @product.under(@accepts) }

pub fn not_acceptable() -> error.Error {
  error.conflict("the product has objections under this license", code: "not_acceptable")
}
