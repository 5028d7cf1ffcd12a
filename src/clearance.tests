import ./chains { Link }
import ./rulings { Product }
import ./samples { borrowed, closed_source, open_source, product_of, product_with }

fn standing_after(approved: Product, now: Product, accepts: Set<Text>) -> Standing {
  cleared = clear(approved.under(accepts)) else panic("the sample is acceptable")
  standing(now.under(accepts), cleared.fingerprint)
}

test "a component that starts or stops being shipped is a change, though no duty differs" {
  accepts = Set.of<Text>(["no-profit"])
  (before, after) = (each(Link.all), each(Link.all))
  is_shipped_alike = (before == :build_only) == (after == :build_only)
  expect standing_after(product_with(before, ["NC"]), product_with(after, ["NC"]), accepts)
    == if is_shipped_alike { :current } else { :changed }
}

test "removing or replacing a component is a change, though it demanded nothing" {
  licenses: List<Text> = [each("MIT", "Mystery")]
  approved = product_with(:build_only, licenses)
  replaced = product_of([borrowed("other", licenses)], [(0, :build_only, 1)])
  expect standing_after(approved, product_of([], []), closed_source()) == :changed
  expect standing_after(approved, replaced, closed_source()) == :changed
}

test "a duty that stops arriving is a change, though the notices are the same" {
  (approved, now) = (product_with(:compiled_in, ["GPL"]), product_with(:run_separately, ["GPL"]))
  expect standing_after(approved, now, open_source()) == :changed
}

test "a notice that moves to another component is a change" {
  links: List<(Size, Link, Size)> = [(0, :compiled_in, 1), (0, :compiled_in, 2)]
  approved = product_of([borrowed("a", ["MIT"], "© Ann"), borrowed("b", ["MIT"])], links)
  now = product_of([borrowed("a", ["MIT"]), borrowed("b", ["MIT"], "© Ann")], links)
  expect standing_after(approved, now, closed_source()) == :changed
}

test "another license on offer is a change only if it's taken" {
  approved = product_with(:compiled_in, ["MIT"])
  now = product_with(:compiled_in, ["GPL", "MIT"])
  expect standing_after(approved, now, closed_source()) == :current
  expect standing_after(approved, now, open_source()) == :changed
}

// If this fails, deploying the change would turn every stored approval `changed`.
test "the bytes that are hashed are those that stored approvals were made from" {
  product = product_of(
    [borrowed("lib", ["GPL"], "© \"Ann\"\n"), borrowed("tool", [])],
    [(0, :compiled_in, 1), (0, :build_only, 2)],
  )
  hashed = `{"component":"lib","is_shipped":true,"license":"GPL","duties":["credit","share"]}`
    + `{"component":"tool","is_shipped":false,"duties":[]}`
    + `{"text":"GPL text","components":["lib"]}`
    + `{"text":"© \"Ann\"\n","components":["lib"]}`
  expect standing(product.under(open_source()), sha256.sha256(hashed)) == :current
}
