// If one of these fails, the files of the releases that are already made may have changed.
import ./rulings { Component }
import ./samples { borrowed, compiled_in, open_source, product_of }

fn file_of(components: List<Component>) -> Text {
  write("app", Inventory(compiled_in(components).under(open_source())))
}

test "copyright notices come first, and each section keeps the order of the report" {
  components: List<Component> = [
    borrowed("a", ["MIT"], "© Zoë"),
    borrowed("b", ["NC", "GPL"], "© Ann"),
    borrowed("c", ["GPL", "MIT"], "© Zoë"),
  ]
  expect file_of(components) == """
    Third-party notices for app

    == Copyright notices ==

    * a (MIT)
    * c (GPL)

    © Zoë

    * b (GPL)

    © Ann

    == License texts ==

    * a (MIT)

    MIT text

    * b (GPL)
    * c (GPL)

    GPL text

    """
}

test "a section with nothing in it is left out" {
  expect file_of([]) == "Third-party notices for app\n"
  expect file_of([borrowed("a", ["MIT"])])
    == "Third-party notices for app\n\n== License texts ==\n\n* a (MIT)\n\nMIT text\n"
}

test "a component's notice that's the same as its license's text adds nothing" {
  expect file_of([borrowed("a", ["MIT"], "MIT text")]) == file_of([borrowed("a", ["MIT"])])
}

test "a text that's one component's own and another's license's is given once, as a license's" {
  expect file_of([borrowed("a", ["GPL"], "MIT text"), borrowed("b", ["MIT"], "GPL text")]) == """
    Third-party notices for app

    == License texts ==

    * a (GPL)
    * b (MIT)

    GPL text

    * a (GPL)
    * b (MIT)

    MIT text

    """
}

test "a notice is a component's own even if it's spelled like a duty or a build tool's license" {
  text = each("credit", "GPL text")
  product = product_of(
    [borrowed("a", ["MIT"], text), borrowed("tool", ["GPL"])],
    [(0, :compiled_in, 1), (0, :build_only, 2)],
  )
  expect write("app", Inventory(product.under(open_source())))
    == "Third-party notices for app\n\n== Copyright notices ==\n\n* a (MIT)\n\n{text}\n"
      + "\n== License texts ==\n\n* a (MIT)\n\nMIT text\n"
}

test "a text is neither trimmed nor escaped, and always gets a line feed" {
  text = each("\u{FEFF} e\u{301} \"A\\B\" <a@b.c>\t\u{1}\r\n", "\n== License texts ==\n\n")
  expect file_of([borrowed("a", ["MIT"], text)])
    == "Third-party notices for app\n\n== Copyright notices ==\n\n* a (MIT)\n\n{text}\n"
      + "\n== License texts ==\n\n* a (MIT)\n\nMIT text\n"
}
