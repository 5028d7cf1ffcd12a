// Shows the uses in inventories to a client, a page at a time.
import json { Json }
import server/db { Page }
import ./changes { Change }
import ./finding_pages { Cursor, Paging }
import ./inventories { Inventory }
import ./usage { Use }

pub data ComponentUse is Json { component: Text, use: Use }

pub fn components(inventory: Inventory, paging: Paging) -> Page<ComponentUse> {
  page_of(inventory.components(), paging, component => ComponentUse {
    component,
    use: inventory.use_of(component) else panic("each of an inventory's components has a use"),
  })
}

pub fn changes_between(before: Inventory, after: Inventory, paging: Paging) -> Page<Change> {
  page_of(changes.differing(before, after), paging, name => changes.describe(before, after, name))
}

// `listed` are the names of the components to show, in order.
fn page_of<T: Owned>(listed: [Text], paging: Paging, view: fn(Text) -> T) -> Page<T> {
  left = listed.filter(name => not (paging.after is some(seen) and name <= seen.component))
  next: Text? = if left.size > paging.limit {
    Cursor { component: left[paging.limit - 1] }.text()
  } else {
    none
  }

  Page { items: left.first_items(paging.limit).map(name => view(name)), next }
}
