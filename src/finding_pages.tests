import ./chains { Link }
import ./pages { Cursor }
import ./samples { borrowed, closed_source, product_of }

test "a page of long chains ends early, and the next one goes on from there" {
  product = product_of(
    List.filled_by(5_001, i => borrowed("lib+{i.zero_pad(4)}", ["GPL"])),
    List<(Size, Link, Size)>.filled_by(5_001, i => (i, :compiled_in, i + 1)),
  )
  listed: List<Size> = [4_999, 5_000, 5_001]
  expect page_of(product.under(closed_source()), listed, Paging {}).next is none

  longer: List<Size> = [1] + listed
  first = page_of(product.under(closed_source()), longer, Paging {})
  after = first.next.map(next => Cursor.read(next) else panic("`next` is a cursor"))
  expect first.items.size == 3 and after == Cursor { component: "lib+4999" }
  second = page_of(product.under(closed_source()), longer, Paging { after })
  expect second.items.map(item => item.chains[0].links.size) == [5_001] and second.next is none
}
