// Shows the uses in inventories to a client, a page at a time.
import json { Json }
import server/db { Page }
import ./changes { Change }
import ./inventories { Inventory }
import ./pages { Paging }
import ./usage { Use }

pub data ComponentUse is Json { component: Text, use: Use }

pub fn components(inventory: Inventory, paging: Paging) -> Page<ComponentUse> {
  paging.page_of(
    inventory.components(),
    name_of: name => name[..],
    view: component => ComponentUse {
      component,
      use: inventory.use_of(component) else panic("each of an inventory's components has a use"),
    },
    is_full: _ => false,
  )
}

pub fn changes_between(before: Inventory, after: Inventory, paging: Paging) -> Page<Change> {
  paging.page_of(
    changes.differing(before, after),
    name_of: name => name[..],
    view: name => changes.describe(before, after, name),
    is_full: _ => false,
  )
}
