import ./rulings { Product }
import ./samples { borrowed, closed_source, open_source, product_of, product_with }

fn texts(product: Product, accepts: Set<Text>) -> List<Text> {
  combined(product.under(accepts)).map(notice => notice.text)
}

test "a notice appears once, however many components and chains require it" {
  product = product_of(
    [
      borrowed("a", ["MIT"], "© Ann"),
      borrowed("b", ["MIT"], "© Ann"),
      borrowed("c", ["MIT"], "MIT text"),
    ],
    [(0, :compiled_in, 1), (0, :compiled_in, 2), (1, :compiled_in, 3), (2, :run_separately, 3)],
  )
  expect combined(product.under(closed_source())) == [
    Notice { text: "MIT text", components: ["a", "b", "c"] },
    Notice { text: "© Ann", components: ["a", "b"] },
  ]
}

test "texts that differ only in case or spacing are different notices" {
  product = product_of(
    [borrowed("a", ["MIT"], "mit text"), borrowed("b", ["MIT"], "MIT text\r\n")],
    [(0, :compiled_in, 1), (0, :compiled_in, 2)],
  )
  expect texts(product, closed_source()) == ["MIT text", "mit text", "MIT text\r\n"]
}

test "only the license that's taken adds its notice" {
  product = product_with(:compiled_in, ["GPL", "MIT"])
  expect texts(product, open_source()) == ["GPL text"]
  expect texts(product, closed_source()) == ["MIT text"]
}

test "there's no notice unless a duty that needs one reaches the product" {
  tool = product_of([borrowed("tool", ["MIT"], "© Bo")], [(0, :build_only, 1)])
  expect texts(tool, closed_source()).is_empty()
  expect texts(product_with(:compiled_in, ["NC"]), Set.of<Text>(["no-profit"])).is_empty()
}
