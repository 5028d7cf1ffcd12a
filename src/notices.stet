// The combined list of notices that a product has to carry under an outgoing license.
import json { Json }
import ./chains { has_chain }
import ./rulings { License, Review }

// Postgres can't store a NUL, and a notice is refused rather than changed.
pub type NoticeText = Text
  where not it.is_blank() and it.size <= 100_000 and not it.has(0),
    "must have 1 to 100,000 bytes, and not be blank or hold a NUL"

// `components` are the ones that require it.
pub data Notice is Json { text: Text, components: List<Text> }
pub data NoticeList is Json { notices: List<Notice> }

// Once a duty that needs a notice reaches the product from a component, two texts are required:
// that of the license that the component is taken under, and the component's own.
pub spec fn requires(review: Review, at: Size, text: Str) -> Bool {
  at < review.product.components.size
    and review.ruling(at) is :usable(name)
    and review.product.licenses.get(name) is some(license)
    and (any duty in license.duties {
      duty.needs_notice and has_chain(review.product.structure.contents, duty.crosses, at)
    })
    and (license.notice == text
      or review.product.components[at].notice is some(own) and own == text)
}

// Whether one of the first `count` components has this name, and requires the text.
spec fn is_required_by(review: Review, count: Size, text: Str, name: Str) -> Bool {
  any at in 0..count {
    requires(review, at, text) and review.product.components[at].name == name
  }
}

spec fn is_listed(required_by: Map<Text, List<Text>>, text: Str, name: Str) -> Bool {
  required_by.get(text) is some(names) and names.has(name)
}

// Two texts are the same notice only if they're the same byte for byte.
pub fn combined(review: Review) -> List<Notice> {
  claim every later in 0..result.size {
    every earlier in 0..later { result[earlier].text != result[later].text }
  }

  claim every text: Text {
    (any notice in result { notice.text == text })
      == any at in 0..review.product.components.size { requires(review, at, text) }
  }

  // A notice names the components that require it, and no others.
  claim every notice in result {
    every name: Text {
      notice.components.has(name)
        == is_required_by(review, review.product.components.size, notice.text, name)
    }
  }

  var required_by = Map<Text, List<Text>>()
  for at, component in review.product.components {
    invariant every text: Text {
      required_by.has(text) == any done in 0..at { requires(review, done, text) }
    }

    invariant every text: Text {
      every who: Text {
        is_listed(required_by, text, who) == is_required_by(review, at, text, who)
      }
    }

    :usable(license) = review.ruling(at) else continue
    texts = required_texts(review, at, license)
    spec earlier = required_by
    for added, text in texts {
      invariant every any_text: Text {
        required_by.has(any_text) == (earlier.has(any_text) or texts[..added].has(any_text))
      }

      invariant every any_text: Text {
        every who: Text {
          is_listed(required_by, any_text, who)
            == (is_listed(earlier, any_text, who)
              or who == component.name and texts[..added].has(any_text))
        }
      }

      required_by.get_or_insert(text, []).push(component.name)
    }
  }

  required_by.entry_list().map(entry => Notice { text: entry.key, components: entry.value })
}

// Returns the texts that a component requires under the license that it's taken under, each once
// and the license's first. They're borrowed, since thousands of components may share a long one.
pub fn required_texts(review: Review, at: Size, taken: Str) -> List<Str> {
  require at < review.product.components.size
  claim if review.ruling(at) is :usable(name) and name == taken {
    every text: Text { result.has(text) == requires(review, at, text) }
  }

  license = review.product.licenses.get(taken) else panic("a usable license is a known one")
  if not needs_notice(review, license, at) { return [] }

  if review.product.components[at].notice is some(own) and own != license.notice {
    [license.notice, own]
  } else {
    [license.notice]
  }
}

fn needs_notice(review: Review, license: License, at: Size) -> Bool {
  require at < review.product.components.size
  claim result == any duty in license.duties {
    duty.needs_notice and has_chain(review.product.structure.contents, duty.crosses, at)
  }

  license.duties.any(
    duty => duty.needs_notice and review.product.structure.reaches(duty.crosses, at)
  )
}
