// Finds where an import would take from a borrowed component that someone else's product relies on,
// or would make a component of our own a borrowed one.
//
// A borrowed component's users are the components of our own that contain it through borrowed ones
// alone. Nothing limits how much is saved above or below an entry, so the database does the
// comparing and the walking.
import error
import json { Json }
import sql { Row }
import server/db { Tx }
import server/http
import ./access { Developer }
import ./components { NameAndId }
import ./import_entries { Entry }
import ./names { Name }
import ./rulings { Component, Origin }

pub type Reason =
  // The entry takes from its component, and the import doesn't list this user.
  | shared(user: Text)
  | own  // The entry is borrowed, and its component is saved as our own.

pub data Clash { index: Size, component: Text, reason: Reason }

// Returns the first entry that clashes. If there's none, that stays true until the import commits.
// Call this after `query_plans.prefer_indexes`, and before the import has saved anything.
pub fn first(developer: Developer, edit tx: Tx, entries: [Entry]) -> Clash? {
  // No entry that it lets through would make our own work borrowed.
  claim if succeeds and result is none {
    any saved_as_own(_, asked) returned ours {
      every entry in entries {
        if entry.description.value.origin == :borrowed {
          asked.has(entry.name) and not ours.has(entry.name)
        }
      }
    }
  }

  first_shared(developer, edit tx, entries) else first_own(edit tx, entries)
}

// ## Components of our own

// If another write makes one of these our own meanwhile, the two have saved the same row, and so
// the later one runs again.
fn first_own(edit tx: Tx, entries: [Entry]) -> Clash? {
  var borrowed = List<Name>()
  for at, entry in entries {
    invariant every earlier in 0..at {
      if entries[earlier].description.value.origin == :borrowed {
        borrowed.has(entries[earlier].name)
      }
    }

    if entry.description.value.origin == :borrowed { borrowed.push(entry.name) }
  }

  ours = saved_as_own(edit tx, borrowed)
  index = try entries.find_where(entry => ours.has(entry.name))
  Clash { index, component: entries[index].name, reason: :own }
}

fn saved_as_own(edit tx: Tx, among: [Name]) -> Set<Text> {
  Set.of(
    tx.all<Text>(
      "select name from {access.components()} where name = any({among}) and origin = 'own'"
    )
  )
}

// ## Shared components

fn first_shared(developer: Developer, edit tx: Tx, entries: [Entry]) -> Clash? {
  taken = taken_from(edit tx, entries)
  if taken.is_empty() { return none }

  listed = Set.of(entries.map(entry => entry.name))
  above = unlisted_above(edit tx, taken.values(), listed)
  users = above.filter(each => each.origin == :own).map(each => each.id)
  if users.is_empty() {
    keep_out_new_users(developer, edit tx, above, listed)
    return none
  }

  // One walk back down finds the entry. A walk up from each in turn would take quadratic time.
  clashing = used_by(edit tx, users, taken.values())
  index = entries.find_where(entry => taken.get(entry.name) is some(id) and clashing.has(id))
    else panic("each of those users uses a component that's taken from")
  component = entries[index].name
  its_users =
    unlisted_above(edit tx, [taken[component]], listed).filter(each => each.origin == :own)
  user = its_users.min_by(each => each.name[..]) else panic("the walk down came from one of them")
  Clash { index, component, reason: :shared(user.name) }
}

// Returns the ids, by name, of the borrowed components that would lose a link or be described anew.
// An entry's JSON has no `notice` if it keeps the saved one, and that takes nothing.
//
// `limit 1` has Postgres look up each entry by its index, where a join may read every component.
fn taken_from(edit tx: Tx, entries: [Entry]) -> Map<Text, Int> {
  found = tx.all<NameAndId>("""
    select saved.name, saved.id
    from jsonb_array_elements({json.encode(entries)}::text::jsonb) sent,
      jsonb_to_record(sent) entry (name text, origin text, licenses text[], notice text, parts jsonb),
      lateral (select * from {access.components()} where name = entry.name limit 1) saved
    where saved.origin = 'borrowed' and (
      (saved.origin, saved.licenses) is distinct from (entry.origin, entry.licenses)
      or (sent ? 'notice' and saved.notice is distinct from entry.notice)
      or exists (
        select (select name from {access.components()} where id = part.component_id), link
        from {access.parts()} where container_id = saved.id
        except
        select * from jsonb_to_recordset(entry.parts) kept (component text, link text)))
    """)
  Map.of(found, each => (each.name, each.id))
}

data Container is Row { id: Int, name: Text, origin: Origin }

// Returns the users of these borrowed components, and the borrowed ones that contain them on the
// way. It leaves out those that are listed.
fn unlisted_above(edit tx: Tx, ids: [Int], listed: Set<Name>) -> List<Container> {
  found = tx.all<Container>("""
    with recursive above (id) as (
      select unnest({ids}::bigint[])
      union
      select unnest(array(select container_id from {access.parts()} where component_id = above.id))
      from above
      where (select origin from {access.components()} piece where piece.id = above.id) = 'borrowed')
    select id, name, origin from {access.components()}
    where id = any(array(select id from above))
    """)
  found.filter(each => not listed.has(each.name))
}

// Returns those of the borrowed components `among` that any of these users uses.
fn used_by(edit tx: Tx, users: [Int], among: [Int]) -> Set<Int> {
  Set.of(tx.all<Int>("""
    with recursive below (id) as (
      select component_id from {access.parts()} where container_id = any({users})
      union
      select unnest(array(select component_id from {access.parts()} where container_id = below.id))
      from below
      where (select origin from {access.components()} piece where piece.id = below.id) = 'borrowed')
    select id from below intersect select unnest({among}::bigint[])
    """))
}

// Another write may give one of the components above a new user while the import runs. Postgres
// would allow that, by counting the import as the earlier one even if it commits later. So this
// rewrites their rows unchanged, and one of the two then has to run again.
fn keep_out_new_users(developer: Developer, edit tx: Tx, above: [Container], listed: Set<Name>) {
  if above.is_empty() { return }

  // The listed ones are here so that all are locked in order of name. The import fills in new ones.
  in_order = (above.map(each => each.name) + listed.keys()).sorted()
  blanks = in_order.map(name => Component { name, origin: :borrowed, licenses: [], notice: none })
  _ = tx.insert_all(
    access.edit_components(developer),
    blanks,
    on_conflict: "(name) do update set origin = component.origin",
  )
}

// ## The reply
// An import has to fail to be rolled back, and a failure's own message is logged, so it can't hold
// a name. So `refusal` puts the words in the failure's sentence, which isn't logged. The library's
// reply would leave that out, so `reply_to` writes one of the same shape.

pub fn Clash.refusal(self) -> error.Error {
  (conflict, harm) = match @reason {
    :shared(user) =>
      (error.conflict(code: "shared_component"), "take from {@component}, which {user} also uses")
    :own =>
      (error.conflict(code: "own_component"), "make {@component} borrowed, though it's our own")
  }

  field = "components[{@index}]"
  message = "{field}: this would {harm}. To do it anyway, set overwrite"
  error.with_sentence(error.with_field(conflict, field), `{message}`, [("message", message)])
}

data Refusal is Json { error: Text, code: Text, field: Text }

// Returns the reply to a failure that `Clash.refusal` made, and none for any other.
pub fn reply_to(failure: error.Error) -> http.Response? {
  (code, field) = (failure.client_code(), error.field_of(failure))
  if code is not "shared_component" | "own_component" { return none }

  (_, values) = try failure.sentence()
  (_, message) = try values.first()
  http.json(failure.status, json.encode(Refusal { error: message, code, field }))
}
