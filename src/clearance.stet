// What counsel approves: the borrowed components, the license that each is taken under, the duties
// that reach the product, and the notices. An approval keeps a hash of those.
import codec
import json { Json }
import sha256 { Sha256 }
import ./chains { has_chain }
import ./findings { arrives }
import ./notices { Notice }
import ./rulings { Duty, Review, is_obstacle, shipping }
import ./usage { Outline }

// Only `clear` makes one, and an approval can't be saved without one.
pub type Clearance { pub readonly fingerprint: List<u8> }

pub fn clear(review: Review) -> Clearance? {
  claim (result is not none) == every at in 0..review.product.components.size {
    not is_obstacle(review.product, review.accepts, at)
  }

  claim if result is some(cleared) { cleared.fingerprint == fingerprint(review) }

  if not review.is_acceptable() { return none }
  Clearance { fingerprint: fingerprint(review) }
}

// Counsel reads this with the findings, and can name it to approve just what they read.
pub fn Clearance.version(self) -> Text { codec.hex(@fingerprint) }

pub type Standing =
  | current
  | changed  // The product is still acceptable, but it isn't what was approved.
  | blocked  // There's now an objection, or the product is marked as borrowed.

pub Standing is Json

pub fn standing(review: Review, approved: [u8]) -> Standing {
  claim (result == :blocked) == any at in 0..review.product.components.size {
    is_obstacle(review.product, review.accepts, at)
  }

  claim if result != :blocked { (result == :current) == (fingerprint(review) == approved) }

  now = clear(review) else return :blocked
  if now.fingerprint == approved { :current } else { :changed }
}

// ## The rule

// Whether the component is borrowed, and `use` says what README.md has an approval cover of it.
spec fn describes(use: HashedUse, review: Review, at: Size) -> Bool {
  review.product.components.get(at) is some(component)
    and component.origin == :borrowed
    and use.component == component.name
    and use.is_shipped == has_chain(review.product.structure.contents, shipping, at)
    and if review.ruling(at) is :usable(license) {
      use.license == license and every name: Text {
        use.duties.has(name)
          == any duty: Duty { duty.name == name and arrives(review, at, license, duty) }
      }
    } else {
      use.license is none and use.duties.size == 0
    }
}

// Whether `other` has each of the review's borrowed components, and uses it in the same way.
spec fn has_uses_of(other: Review, review: Review) -> Bool {
  every at, component in review.product.components {
    if component.origin == :borrowed {
      any use: HashedUse {
        describes(use, review, at)
          and any place in 0..other.product.components.size { describes(use, other, place) }
      }
    }
  }
}

// An approval is never current once what it approved has changed, short of a collision of hashes.
pub proof fn current_means_unchanged(approved: Review, now: Review) {
  spec is_current =
    clear(approved) is some(cleared) and standing(now, cleared.fingerprint) == :current
  spec is_collision =
    coverage(approved) != coverage(now) and fingerprint(approved) == fingerprint(now)

  claim if is_current and not is_collision {
    has_uses_of(now, approved)
      and has_uses_of(approved, now)
      and notices.combined(now) == notices.combined(approved)
  }
}

// A version is never the same once what an approval covers has changed, short of a collision.
pub proof fn same_version_means_unchanged(seen: Review, now: Review) {
  spec is_same_version = clear(seen) is some(before)
    and clear(now) is some(after)
    and before.version() == after.version()
  spec is_collision = coverage(seen) != coverage(now) and fingerprint(seen) == fingerprint(now)

  claim if is_same_version and not is_collision {
    has_uses_of(now, seen)
      and has_uses_of(seen, now)
      and notices.combined(now) == notices.combined(seen)
  }
}

// ## What's hashed

// A change to what's hashed makes every stored approval `changed`, so this has a layout of its own,
// which `usage.Use` can't alter. It has no notices, since those are hashed once for the whole
// product, and no ruling, since in an acceptable product that follows from `license`.
data HashedUse is Json { component: Text, is_shipped: Bool, license: Text?, duties: List<Text> }
data Coverage { uses: List<HashedUse>, notices: List<Notice> }

// No field is left out of the JSON, or blurred by it.
claim every use: HashedUse { json.try_decode<HashedUse>(json.encode(use)) == use }
claim every notice: Notice { json.try_decode<Notice>(json.encode(notice)) == notice }

// This hashes one use at a time, since all of a large product's would take over 100 MB.
fn fingerprint(review: Review) -> List<u8> {
  spec covered = coverage(review)
  spec uses = covered.uses.flat_map(use => json.encode(use).bytes)
  spec whole = uses + covered.notices.flat_map(notice => json.encode(notice).bytes)
  claim if whole.size < 1 << 60 { result == sha256.sha256_of(whole) }

  var hash = Sha256.new()
  for done, at in review.product.borrowed() {
    invariant has_hashed(hash, covered.uses[..done].flat_map(each => json.encode(each).bytes))

    hash.add(json.encode(hashed_use(review, at)))
  }

  for done, notice in notices.combined(review) {
    invariant has_hashed(
      hash,
      uses + covered.notices[..done].flat_map(each => json.encode(each).bytes),
    )

    hash.add(json.encode(notice))
  }

  copy hash.digest()[..]
}

// The library's proofs of SHA-256 stop at 2^60 bytes.
spec fn has_hashed(hash: Sha256, bytes: [u8]) -> Bool {
  bytes.size >= 1 << 60 or hash.has_input(bytes)
}

// Only claims call this.
fn coverage(review: Review) -> Coverage {
  claim result.notices == notices.combined(review)
  claim every use in result.uses {
    any at in 0..review.product.components.size { describes(use, review, at) }
  }

  claim every at, component in review.product.components {
    if component.origin == :borrowed {
      any use in result.uses { describes(use, review, at) }
    }
  }

  Coverage {
    uses: review.product.borrowed().map(at => hashed_use(review, at)),
    notices: notices.combined(review),
  }
}

fn hashed_use(review: Review, at: Size) -> HashedUse {
  claim if review.product.components[at].origin == :borrowed { describes(result, review, at) }

  Outline { is_shipped, license, duties, .. } = usage.outline_of(review, at)
  HashedUse { component: review.product.components[at].name, is_shipped, license, duties }
}
