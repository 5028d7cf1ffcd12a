import ./samples { borrowed, closed_source, product_of, product_with }

fn names_of(duties: [Duty]) -> List<Text> { duties.map(duty => duty.name) }

fn stops(chain: [Part]) -> List<Size> { chain.map(each => each.component) }

test "each license of a refused component has its own duties and chain" {
  product = product_of(
    [borrowed("outer", ["MIT"]), borrowed("inner", ["GPL", "NC"])],
    [(0, :build_only, 2), (0, :compiled_in, 1), (1, :compiled_in, 2)],
  )
  finding = explain(product.under(closed_source()), 2)
  expect finding.ruling == :refused_duties and finding.shipped_by is none
  expect names_of(finding.alternatives[0].duties) == ["credit", "share"]
  expect finding.alternatives.flat_map(each => names_of(each.refused)) == ["share", "no-profit"]
  expect finding.trails.map(trail => "{names_of(trail.duties).join(" ")} {stops(trail.chain)}")
    == ["share [1, 2]", "no-profit [2]"]
}

test "duties that take the same chain share it, and none is named twice" {
  finding = explain(product_with(:compiled_in, ["GPL", "MIT"]).under(Set<Text>()), 1)
  expect finding.trails.size == 1 and names_of(finding.trails[0].duties) == ["credit", "share"]
}

test "a license that was passed over says why" {
  finding = explain(product_with(:compiled_in, ["GPL", "MIT"]).under(closed_source()), 1)
  expect finding.ruling == :usable("MIT") and names_of(finding.trails[0].duties) == ["share"]
}

test "an unknown license is shown with a chain that ships it, and not a shorter one that doesn't" {
  product = product_of(
    [borrowed("outer", ["MIT"]), borrowed("inner", ["Mystery"])],
    [(0, :build_only, 2), (0, :run_separately, 1), (1, :compiled_in, 2)],
  )
  finding = explain(product.under(closed_source()), 2)
  expect finding.shipped_by is some(chain) and stops(chain) == [1, 2]
  expect not finding.alternatives[0].is_known
}
