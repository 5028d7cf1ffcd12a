// What differs between two inventories.
import json { Json }
import ./inventories { Inventory }
import ./usage { Use }

pub type Kind = added | removed | changed
pub Kind is Json

pub data Change is Json { component: Text, change: Kind, before: Use?, after: Use? }

// Returns the components whose use differs. All of their uses at once could take gigabytes.
pub fn differing(before: Inventory, after: Inventory) -> List<Text> {
  claim every name: Text {
    result.has(name) == (before.use_of(name) != after.use_of(name))
  }

  claim every at in 1..result.size { result[at - 1] < result[at] }

  in_either = Set.of(before.components() + after.components()).keys()
  in_either.filter(name => before.use_of(name) != after.use_of(name)).sorted()
}

pub fn describe(before: Inventory, after: Inventory, component: Str) -> Change {
  (then, now) = (before.use_of(component), after.use_of(component))
  change: Kind = if then is none { :added } else if now is none { :removed } else { :changed }
  Change { component, change, before: then, after: now }
}
