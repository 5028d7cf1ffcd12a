// The entries of an import, and what each one does to its component's description.
import format { Flat }
import json { Json }
import sql
import server/db { Tx }
import ./access { Developer }
import ./chains { Link }
import ./components { Description }
import ./names { Name }
import ./rulings { Component }

pub data NewPart is Json { component: Name, link: Link }

// `parts` replaces all of the component's parts, so it has no default.
pub data Entry is Json { name: Name, description: Flat<Description>, parts: List<NewPart> }

fn Entry.is_borrowed(self) -> Bool { @description.value.origin == :borrowed }

type NoticeChange = keep | remove | replace(Str)

// A lock file seldom has notices, so leaving one out mustn't lose it.
fn Entry.notice_change(self) -> NoticeChange {
  if not @is_borrowed() { return :remove }  // Our own work has no notice.

  match @description.value.notice {
    none => :keep          // It's left out.
    some(none) => :remove  // It's null.
    some(some(text)) => :replace(text)
  }
}

// Saves each entry's origin and licenses, and makes its change to the notice.
pub fn save_descriptions(developer: Developer, edit tx: Tx, entries: [Entry]) {
  var rows = List<Component>(), to_remove = List<Name>()
  for entry in entries {
    Description { origin, licenses, .. } = entry.description.value
    var row = Component { name: entry.name, origin, licenses, notice: none }
    match entry.notice_change() {
      :keep => {}
      :replace(text) => row.notice = text

      // `save_rows` has to remove it from our own work itself, or the table would refuse the row.
      :remove => if entry.is_borrowed() { to_remove.push(entry.name) }
    }

    rows.push(row)
  }

  save_rows(developer, edit tx, rows)
  remove_notices(developer, edit tx, to_remove)
}

// A borrowed component that has no notice here keeps the one that's saved.
//
// Each row is locked as it's saved, so two callers who went in different orders would deadlock.
fn save_rows(developer: Developer, edit tx: Tx, rows: [Component]) {
  claim if succeeds {
    any Tx.insert_all<access.Components, sql.Everyone, Component>(_, _, saved, _) returned _ {
      is_permutation(saved, rows)
    }
  }

  in_order = rows.sorted_by(each => each.name[..])
  _ = tx.insert_all(access.edit_components(developer), in_order, on_conflict: """
    (name) do update set origin = excluded.origin, licenses = excluded.licenses,
      notice = case when excluded.origin = 'borrowed' then coalesce(excluded.notice, component.notice) end
    """)
}

// Call this after `save_rows` has locked their rows.
fn remove_notices(developer: Developer, edit tx: Tx, listed: [Name]) {
  if listed.is_empty() { return }
  tx.execute("""
    update {access.edit_components(developer)} set notice = null
    where name = any({listed}) and notice is not null
    """)
}
