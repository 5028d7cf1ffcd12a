// Cuts a list of components that's in memory into pages. The library pages those that SQL lists.
import codec
import server/db { Page }
import server/http
import ./names { Name }

pub type PageSize = Int where 1 <= it <= 100

// The last component that the client has seen. Its text has nothing that a URL escapes, so it means
// the same whether a client escapes it or not.
pub data Cursor { component: Text }

pub Cursor is Shown, FromText {
  misfit = "must be the `next` of an earlier page"

  fn text(self) -> Text { codec.base64_url(@component) }

  fn read(text: Str) -> Cursor? {
    bytes = try codec.from_base64_exact(text, codec.base64_url_safe)
    Cursor { component: try Name.of(try bytes.into_text()) }
  }
}

pub data Paging is http.Query { after: Cursor? = none, limit: PageSize = 100 }

// `listed` are in order of name, and `view` is only called for those that are shown. A page ends
// before its limit if `is_full` says so of its items.
pub fn Paging.page_of<Listed, Item: Owned>(
  self,
  listed: [Listed],
  name_of: fn(Listed) -> Str,
  view: fn(Listed) -> Item,
  is_full: fn([Item]) -> Bool,
) -> Page<Item> {
  var items = List<Item>(), last: Str = ""
  for each in listed {
    name = name_of(each)
    if @after is some(seen) and name <= seen.component { continue }
    if items.size == @limit or is_full(items) {
      return Page { items, next: Cursor { component: last }.text() }
    }

    items.push(view(each))
    last = name
  }

  Page { items, next: none }
}
