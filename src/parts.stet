// Developers record what contains what. Each link is a row of its own, so two developers who add
// parts to one component can't overwrite each other. One pair may be linked in several ways.
import error
import json { Json }
import sql { Row }
import server/db { Page, Tx }
import server/http { SignedIn, WithSlashes }
import server/owned
import server/verbs { Verbs }
import ./access { Developer }
import ./chains { Link }
import ./names { Name }

pub fn add_routes(edit router: http.Router<Text>) {
  router.read("GET /parts", list_parts)
  router.change("PUT /components/:container*/parts/:component*/:link", add_part)
  router.change("DELETE /components/:container*/parts/:component*/:link", remove_part)
}

pub data PartRow is Row { container_id: Int, link: Link, component_id: Int }
pub data NamedPart is Json, Row { container: Text, link: Link, component: Text }

data Filter is http.Query { container: Name? = none, component: Name? = none }

fn list_parts(_: SignedIn<Text>, filter: Filter, paging: owned.Wanted<1000>) -> Page<NamedPart> {
  var rows: sql.Rows<NamedPart> = """
    select whole.name as container, link, piece.name as component
    from {access.parts()}
      join {access.components()} whole on whole.id = container_id
      join {access.components()} piece on piece.id = component_id
    """
  if filter.container is some(name) { rows = rows.where("container = {name}") }
  if filter.component is some(name) { rows = rows.where("component = {name}") }
  db.page<NamedPart>(rows, "container, component, link", paging.page())
}

fn add_part(
  developer: Developer,
  edit tx: Tx,
  container: WithSlashes,
  component: WithSlashes,
  link: Link,
) {
  (container_id, component_id) = (id_of(edit tx, container), id_of(edit tx, component))
  tx.execute("""
    insert into {access.edit_parts(developer)} (container_id, link, component_id)
    values ({container_id}, {link}, {component_id})
    on conflict do nothing
    """)
}

fn remove_part(
  developer: Developer,
  edit tx: Tx,
  container: WithSlashes,
  component: WithSlashes,
  link: Link,
) {
  (container_id, component_id) = (id_of(edit tx, container), id_of(edit tx, component))
  tx.must_change("""
    delete from {access.edit_parts(developer)}
    where container_id = {container_id} and link = {link} and component_id = {component_id}
    """)
}

fn id_of(edit tx: Tx, name: WithSlashes) -> Int {
  error.found(
    tx.one<Int>("select id from {access.components()} where name = {names.from_path(name)}")
  )
}
