import ./chains { Link }
import ./notices
import ./samples { borrowed, closed_source, compiled_in, open_source, product_of, product_with }

test "a use has the license's notice first, and each text once" {
  product = compiled_in([
    borrowed("a", ["MIT"], "MIT text"),
    borrowed("b", ["GPL"], "MIT text"),
    borrowed("c", ["MIT"], "credit"),
  ])
  inventory = Inventory(product.under(open_source()))
  expect inventory.components() == ["a", "b", "c"] and inventory.use_of("app") is none
  expect inventory.use_of("a")?.notices == ["MIT text"]
  expect inventory.use_of("b") == Use {
    ruling: "usable",
    is_shipped: true,
    license: "GPL",
    duties: ["credit", "share"],
    notices: ["GPL text", "MIT text"],
  }

  // A notice that's spelled like a duty still takes its own place in the report.
  expect inventory.notices() == notices.combined(product.under(open_source()))
}

test "a use without a license has no duties or notices" {
  (link, license, ruling) = each<(Link, Text, Text)>(
    (:compiled_in, "GPL", "refused_duties"),
    (:compiled_in, "Mystery", "unknown_license"),
    (:build_only, "Mystery", "unknown_unshipped"),
  )
  expect Inventory(product_with(link, [license]).under(closed_source())).use_of("lib")
    == Use { ruling, is_shipped: link != :build_only, license: none, duties: [], notices: [] }
}

test "a text that many components share is kept once" {
  product = compiled_in(List.filled_by(50, i => borrowed("lib{i}", ["MIT"], "© Ann")))
  expect Inventory(product.under(closed_source())).texts == ["credit", "MIT text", "© Ann"]
}

// If this fails, the releases that are already saved may no longer read as they did.
test "entries are saved as they always have been" {
  product = product_of(
    [borrowed("lib", ["GPL"], "© Ann"), borrowed("tool", [])],
    [(0, :compiled_in, 1), (0, :build_only, 2)],
  )
  inventory = Inventory(product.under(open_source()))
  expect inventory.texts == ["credit", "share", "GPL text", "© Ann"]
  expect json.encode(inventory.entries.value)
    == `{"lib":{"ruling":"usable","is_shipped":true,"license":"GPL","duties":[0,1],"notices":[2,3]},`
      + `"tool":{"ruling":"unknown_unshipped","is_shipped":false,"duties":[],"notices":[]}}`
}
