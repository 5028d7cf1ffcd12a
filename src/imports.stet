// Records many components and their parts in one transaction, as from a lock file, so that no
// report sees a component without its parts.
import error
import json { Json }
import sql { Row }
import server/db { Tx }
import server/http
import server/verbs { Verbs }
import ./access { Developer }
import ./clashes
import ./components { NameAndId }
import ./import_entries { Entry, NewPart }
import ./names
import ./parts { PartRow }
import ./query_plans

pub fn add_routes(edit router: http.Router<Text>) {
  router.with(
    http.Options { max_body: 20_000_000, time_limit: 2m },
    group => group.change("POST /imports", import_components),
  )
}

data Import is Json { components: List<Entry>, overwrite: Bool = false }
  where names.are_distinct(components.map(entry => entry.name)), "each component may be listed once"

fn import_components(developer: Developer, edit tx: Tx, body: Import) {
  claim if succeeds {
    any import_entries.save_rows(_, _, saved) returned _ {
      saved == body.components.map(entry => entry.description.value.named(entry.name))
    }
  }

  // It only asks to remove the notices that the body gives as null.
  claim before import_entries.remove_notices(_, _, removed) {
    every name in removed {
      any entry in body.components {
        entry.name == name and entry.description.value.notice is some(none)
      }
    }
  }

  // The links that are sent to the database are exactly those in the body.
  claim if succeeds {
    any ids_by_name(_, _) returned ids {
      any Tx.insert_all<access.Parts, sql.Everyone, PartRow>(_, _, saved, _) returned _ {
        are_rows_of(body.components, ids, saved)
      }
    }
  }

  // Postgres keeps a statement's plan, so even a small import mustn't leave it one that scans.
  claim before Tx.execute(_, _) { query_plans.prefer_indexes called }
  claim before clashes.first(_, _, _) { query_plans.prefer_indexes called }

  // Unless it says to overwrite, it was checked before it saved anything, and has no clash.
  claim before import_entries.save_rows(_, _, _) { body.overwrite or clashes.first returned _ }
  claim if succeeds and not body.overwrite {
    any clashes.first(_, _, checked) returned clash { checked == body.components and clash is none }
  }

  query_plans.prefer_indexes(edit tx)
  entries = body.components
  clash = if body.overwrite { none } else { clashes.first(developer, edit tx, entries) }
  import_entries.save_descriptions(developer, edit tx, entries)
  ids = ids_by_name(edit tx, entries)
  rows = part_rows(entries, ids)

  // A mistake in the body is reported first. Either failure undoes what's been saved.
  if clash is some(found) { fail found.refusal() }

  links = access.edit_parts(developer)
  tx.execute(
    "delete from {links} where container_id = any({entries.map(entry => ids[entry.name])})"
  )
  _ = tx.insert_all(links, rows, on_conflict: "do nothing")
}

fn ids_by_name(edit tx: Tx, entries: [Entry]) -> Map<Text, Int> {
  var wanted = Set<Text>()
  for entry in entries {
    wanted.add(entry.name)
    for each in entry.parts { wanted.add(each.component) }
  }

  Map.of(
    tx.all<NameAndId>(
      "select name, id from {access.components()} where name = any({wanted.keys()})"
    ),
    found => (found.name, found.id),
  )
}

// Whether one of the container's parts calls for the row.
spec fn is_row_of(container: Str, listed: [NewPart], ids: Map<Text, Int>, row: PartRow) -> Bool {
  ids.get(container) == row.container_id and any each in listed {
    each.link == row.link and ids.get(each.component) == row.component_id
  }
}

spec fn are_rows_of(entries: [Entry], ids: Map<Text, Int>, rows: [PartRow]) -> Bool {
  (every entry in entries {
    every each in entry.parts { ids.has(entry.name) and ids.has(each.component) }
  })
    and every row: PartRow {
      rows.has(row) == any entry in entries { is_row_of(entry.name, entry.parts, ids, row) }
    }
}

fn part_rows(entries: [Entry], ids: Map<Text, Int>) -> List<PartRow> {
  claim succeeds == every entry in entries {
    every each in entry.parts { ids.has(each.component) }
  }

  claim if succeeds { are_rows_of(entries, ids, result) }

  var rows = List<PartRow>()
  for entry_index, entry in entries {
    spec earlier = rows
    for part_index, each in entry.parts {
      invariant every done in entry.parts[..part_index] {
        ids.has(entry.name) and ids.has(done.component)
      }

      invariant every row: PartRow {
        rows.has(row)
          == (earlier.has(row) or is_row_of(entry.name, entry.parts[..part_index], ids, row))
      }

      component_id = ids.get(each.component) else fail error.with_field(
        error.new(422, "there's no such component", code: "no_such_component"),
        "components[{entry_index}].parts[{part_index}].component",
      )
      rows.push(PartRow { container_id: ids[entry.name], link: each.link, component_id })
    }
  }

  rows
}
