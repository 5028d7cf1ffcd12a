import ./chains { Link }
import ./samples { borrowed, closed_source, open_source, product_of, product_with }

fn closed_ruling(link: Link, licenses: List<Text>) -> Ruling {
  product_with(link, licenses).under(closed_source()).ruling(1)
}

test "a duty only matters across the links that counsel chose" {
  expect closed_ruling(:compiled_in, ["GPL"]) == :refused_duties
  expect closed_ruling(each(:run_separately, :build_only), ["GPL"]) == :usable("GPL")
  expect closed_ruling(:build_only, ["NC"]) == :refused_duties
}

test "the first license that can be met is the one that's taken" {
  product = product_with(:compiled_in, ["GPL", "MIT"])
  expect product.under(open_source()).ruling(1) == :usable("GPL")
  expect product.under(closed_source()).ruling(1) == :usable("MIT")
  expect product.under(Set<Text>()).ruling(1) == :refused_duties
}

test "an unknown or missing license blocks a shipped component, even beside a known one" {
  link = each(Link.compiled_in, Link.run_separately)
  expect closed_ruling(link, []) == :unknown_license
  expect closed_ruling(link, ["mit"]) == :unknown_license
  expect closed_ruling(link, ["MIT", "Mystery"]) == :unknown_license
}

test "an unknown license on a build tool doesn't block, and doesn't excuse a known duty" {
  expect closed_ruling(:build_only, ["Mystery"]) == :unknown_unshipped
  expect closed_ruling(:build_only, ["Mystery", "MIT"]) == :usable("MIT")
  expect closed_ruling(:build_only, ["Mystery", "NC"]) == :refused_duties
}

test "what a build tool contains isn't shipped, unless another chain ships it" {
  components = [borrowed("tool", ["MIT"]), borrowed("plugin", [])]
  links: List<(Size, Link, Size)> = [(0, :build_only, 1), (1, :compiled_in, 2)]
  expect product_of(components, links).under(closed_source()).is_acceptable()
  expect product_of(components, links + [(0, :run_separately, 2)])
      .under(closed_source())
      .objections()
    == [2]
}

expect product_of([], []).under(Set<Text>()).is_acceptable()
