// Developers record each component: whether it's our own, and if not, what it's offered under.
import error
import json { Json }
import sql { Row }
import server/db { Page, Tx }
import server/http { SignedIn, WithSlashes }
import server/owned
import server/verbs { Verbs }
import ./access { Developer }
import ./names { Name }
import ./notices { NoticeText }
import ./rulings { Component, Origin }

pub fn add_routes(edit router: http.Router<Text>) {
  router.read("GET /components", list_components)
  router.read("GET /components/:name*", show_component)
  router.change("PUT /components/:name*", set_component)
  router.change("DELETE /components/:name*", remove_component)
}

pub data NameAndId is Row { name: Text, id: Int }
pub data Identity is Row { id: Int, origin: Origin }

// This finds a component of either origin. `products.own_id` finds only one that can be judged.
pub fn identify(edit tx: Tx, name: Name) -> Identity? {
  tx.one<Identity>("select id, origin from {access.components()} where name = {name}")
}

data Filter is http.Query { origin: Origin? = none }

fn list_components(
  _: SignedIn<Text>,
  filter: Filter,
  paging: owned.Wanted<100>,
) -> Page<Component> {
  var rows = access.components()
  if filter.origin is some(origin) { rows = rows.where("origin = {origin}") }
  db.page<Component>(rows, "name", paging.page())
}

fn show_component(_: SignedIn<Text>, name: WithSlashes) -> Component {
  error.found(
    db.one<Component>("select * from {access.components()} where name = {names.from_path(name)}")
  )
}

type LicenseNames = List<Name>
  where it.size <= 8 and names.are_distinct(it), "must name up to 8 licenses, each once"

// A borrowed component with no licenses is one whose license nobody has found yet. `notice` can
// tell a null from a missing field, though only an import's `NoticeChange` depends on which it was.
pub data Description is Json {
  origin: Origin,
  licenses: LicenseNames = [],
  notice: NoticeText?? = none,
}
  where origin == :borrowed or (licenses.is_empty() and (notice else none) is none),
    "our own work has no licenses or notice"

pub fn Description.named(self, name: Name) -> Component {
  claim result.name == name and result.origin == @origin
  claim result.licenses == @licenses and result.notice == (@notice else none)

  Component { name, origin: @origin, licenses: @licenses, notice: @notice else none }
}

fn set_component(
  developer: Developer,
  edit tx: Tx,
  name: WithSlashes,
  description: Description,
) -> Component {
  component = description.named(names.from_path(name))
  _ = tx.insert_all(access.edit_components(developer), [component], on_conflict: """
    (name) do update set origin = excluded.origin, licenses = excluded.licenses, notice = excluded.notice
    """)
  component
}

// The database refuses this while another component contains it, or it has an approval or a
// release.
fn remove_component(developer: Developer, edit tx: Tx, name: WithSlashes) {
  // This locks it before its links, as an import does, so that the two can't deadlock.
  rows = access.edit_components(developer)
  id = error.found(
    tx.one<Int>("select id from {rows} where name = {names.from_path(name)} for update")
  )

  // The cascade can come too late for a link to itself. It does in a database restored from a dump.
  tx.execute(
    "delete from {access.edit_parts(developer)} where container_id = {id} and component_id = {id}"
  )
  tx.must_change("delete from {rows} where id = {id}")
}
