// Shows findings to a client, a page at a time, with names in place of numbers.
import json { Json }
import server/db { Page }
import ./chains { Part }
import ./findings { Alternative, Finding }
import ./pages { Paging }
import ./parts { NamedPart }
import ./rulings { Duty, Product, Review }

// Chains can be very long, so a page ends early once it has this many links.
const links_per_page = 10_000

pub data AlternativeView is Json {
  license: Text,
  is_known: Bool,
  duties: List<Text>,
  refused: List<Text>,
}

pub data ChainView is Json { duties: List<Text>, links: List<NamedPart> }

pub data FindingView is Json {
  component: Text,
  ruling: Text,
  license: Text?,
  alternatives: List<AlternativeView>,
  chains: List<ChainView>,
  shipped_by: List<NamedPart>?,
}

// `listed` are the numbers of the components to show, in order of name.
pub fn page_of(review: Review, listed: [Size], paging: Paging) -> Page<FindingView> {
  paging.page_of(
    listed,
    name_of: at => review.product.components[at].name[..],
    view: at => view(review.product, at, findings.explain(review, at)),
    is_full: items => items.sum(item => item.link_count()) >= links_per_page,
  )
}

fn FindingView.link_count(self) -> Int {
  @chains.sum(chain => chain.links.size) + (@shipped_by?.size else 0)
}

fn view(product: Product, at: Size, finding: Finding) -> FindingView {
  FindingView {
    component: product.components[at].name,
    ruling: rulings.ruling_name(finding.ruling),
    license: if finding.ruling is :usable(name) { some(name) } else { none },
    alternatives: finding.alternatives.map(alternative_view),
    chains: finding.trails.map(trail => ChainView {
      duties: duty_names(trail.duties),
      links: named_links(product, trail.chain),
    }),
    shipped_by: finding.shipped_by.map(chain => named_links(product, chain)),
  }
}

fn alternative_view(alternative: Alternative) -> AlternativeView {
  AlternativeView {
    license: alternative.license,
    is_known: alternative.is_known,
    duties: duty_names(alternative.duties),
    refused: duty_names(alternative.refused),
  }
}

fn duty_names(duties: [Duty]) -> List<Text> { duties.map(duty => duty.name) }

fn named_links(product: Product, chain: [Part]) -> List<NamedPart> {
  var links = List<NamedPart>(), container: Size = 0
  for each in chain {
    links.push(NamedPart {
      container: product.components[container].name,
      link: each.link,
      component: product.components[each.component].name,
    })

    container = each.component
  }

  links
}
