// Shows findings to a client, a page at a time, with names in place of numbers.
import codec
import json { Json }
import server/db { Page }
import server/http
import ./chains { Part }
import ./findings { Alternative, Finding }
import ./names { Name }
import ./parts { NamedPart }
import ./rulings { Duty, Product, Review }

pub type PageSize = Int where 1 <= it <= 100

// The last component that the client has seen. Its text has nothing that a URL escapes, so it means
// the same whether a client escapes it or not.
pub data Cursor { component: Text }

pub Cursor is Shown, FromText {
  misfit = "must be the `next` of an earlier page"

  fn text(self) -> Text { codec.base64_url(@component) }

  fn read(text: Str) -> Cursor? {
    bytes = try codec.from_base64_exact(text, codec.base64_url_safe)
    Cursor { component: try Name.of(try bytes.into_text()) }
  }
}

pub data Paging is http.Query { after: Cursor? = none, limit: PageSize = 100 }

// Chains can be very long, so a page ends early once it has this many links.
const links_per_page = 10_000

pub data AlternativeView is Json {
  license: Text,
  is_known: Bool,
  duties: List<Text>,
  refused: List<Text>,
}

pub data ChainView is Json { duties: List<Text>, links: List<NamedPart> }

pub data FindingView is Json {
  component: Text,
  ruling: Text,
  license: Text?,
  alternatives: List<AlternativeView>,
  chains: List<ChainView>,
  shipped_by: List<NamedPart>?,
}

// `listed` are the numbers of the components to show, in order of name.
pub fn page_of(review: Review, listed: [Size], paging: Paging) -> Page<FindingView> {
  var items = List<FindingView>(), links = 0
  for at in listed {
    if paging.after is some(seen) and review.product.components[at].name <= seen.component {
      continue
    }

    if items.size == paging.limit or links >= links_per_page {
      return Page {
        next: items.last().map(last => Cursor { component: last.component }.text()),
        items,
      }
    }

    finding = findings.explain(review, at)
    links += finding.trails.sum(trail => trail.chain.size) + (finding.shipped_by?.size else 0)
    items.push(view(review.product, at, finding))
  }

  Page { items, next: none }
}

fn view(product: Product, at: Size, finding: Finding) -> FindingView {
  FindingView {
    component: product.components[at].name,
    ruling: rulings.ruling_name(finding.ruling),
    license: if finding.ruling is :usable(name) { some(name) } else { none },
    alternatives: finding.alternatives.map(alternative_view),
    chains: finding.trails.map(trail => ChainView {
      duties: duty_names(trail.duties),
      links: named_links(product, trail.chain),
    }),
    shipped_by: finding.shipped_by.map(chain => named_links(product, chain)),
  }
}

fn alternative_view(alternative: Alternative) -> AlternativeView {
  AlternativeView {
    license: alternative.license,
    is_known: alternative.is_known,
    duties: duty_names(alternative.duties),
    refused: duty_names(alternative.refused),
  }
}

fn duty_names(duties: [Duty]) -> List<Text> { duties.map(duty => duty.name) }

fn named_links(product: Product, chain: [Part]) -> List<NamedPart> {
  var links = List<NamedPart>(), container: Size = 0
  for each in chain {
    links.push(NamedPart {
      container: product.components[container].name,
      link: each.link,
      component: product.components[each.component].name,
    })

    container = each.component
  }

  links
}
