// Developers record what contains what. Each link is a row of its own, so two developers who add
// parts to one component can't overwrite each other. One pair may be linked in several ways.
import error
import json { Json }
import sql { Row }
import server/db { Page, Tx }
import server/http { SignedIn, WithSlashes }
import server/owned
import server/verbs { Verbs }
import ./access { Developer }
import ./chains { Link }
import ./components
import ./names { Name }
import ./query_plans

pub fn add_routes(edit router: http.Router<Text>) {
  router.query("GET /parts", list_parts)
  router.change("PUT /components/:container*/parts/:component*/:link", add_part)
  router.change("DELETE /components/:container*/parts/:component*/:link", remove_part)
}

pub data PartRow is Row { container_id: Int, link: Link, component_id: Int }
pub data NamedPart is Json, Row { container: Text, link: Link, component: Text }

data Filter is http.Query { container: Name? = none, component: Name? = none }

fn list_parts(
  _: SignedIn<Text>,
  edit tx: Tx,
  filter: Filter,
  paging: owned.Wanted<1000>,
) -> Page<NamedPart> {
  query_plans.prefer_indexes_and_skip_compiling(edit tx)
  rows = match (filter.container, filter.component) {
    (none, none) => links_from(containers_for(edit tx, paging.page()))
    (some(container), none) => links_from([container])
    (none, some(component)) => links_to(component)
    (some(container), some(component)) => links_to(component).where("container = {container}")
  }

  tx.page<NamedPart>(rows, "container, component, link", paging.page())
}

// `offset 0` has Postgres look up each container's links by the index, and each name just once.
fn links_from(containers: [Text]) -> sql.Rows<NamedPart> {
  """
    select whole.name as container, link, component
    from {access.components()} whole, lateral (
      select link, (select name from {access.components()} piece where piece.id = part.component_id) as component
      from {access.parts()} where container_id = whole.id offset 0) inside
    where whole.name = any({containers})
    """
}

fn links_to(component: Name) -> sql.Rows<NamedPart> {
  """
    select whole.name as container, link, piece.name as component
    from {access.parts()}
      join {access.components()} whole on whole.id = container_id
      join {access.components()} piece on piece.id = component_id
    where piece.name = {component}
    """
}

// No index has the links in order of name, so a page has to sort all those that it's chosen from.
// This returns the container that the page starts in, and just enough later ones to fill the page
// and tell whether there's another.
fn containers_for(edit tx: Tx, wanted: db.PageRequest) -> List<Text> {
  start = start_of(edit tx, wanted) else return []
  tx.all<Text>("""
    with recursive walk (name, later_links) as (
      select {start}::text collate "C", 0::bigint
      union all
      select next.name, later_links + (select count(*) from {access.parts()} where container_id = next.id)
      from walk, lateral (
        select id, name from {access.components()} whole
        where name > walk.name and (select true from {access.parts()} where container_id = whole.id limit 1)
        order by name limit 1) next
      where later_links <= {wanted.limit})
    select name from walk
    """)
}

// Returns the first component whose links could be on the page. Only the library can read `after`,
// so this asks it for a page of made-up links: one from each component, to a name after all others.
fn start_of(edit tx: Tx, wanted: db.PageRequest) -> Text? {
  made_up: sql.Rows<NamedPart> = """
    select name as container, 'compiled_in' as link, chr(127) collate "C" as component
    from {access.components()}
    """
  just_one = db.PageRequest { after: wanted.after, limit: 1 }
  tx.page<NamedPart>(made_up, "container, component, link", just_one).items.first()?.container
}

fn add_part(
  developer: Developer,
  edit tx: Tx,
  container: WithSlashes,
  component: WithSlashes,
  link: Link,
) {
  container_id = any_component_id(edit tx, container)
  component_id = any_component_id(edit tx, component)
  tx.execute("""
    insert into {access.edit_parts(developer)} (container_id, link, component_id)
    values ({container_id}, {link}, {component_id})
    on conflict do nothing
    """)
}

fn remove_part(
  developer: Developer,
  edit tx: Tx,
  container: WithSlashes,
  component: WithSlashes,
  link: Link,
) {
  container_id = any_component_id(edit tx, container)
  component_id = any_component_id(edit tx, component)
  tx.must_change("""
    delete from {access.edit_parts(developer)}
    where container_id = {container_id} and link = {link} and component_id = {component_id}
    """)
}

fn any_component_id(edit tx: Tx, name: WithSlashes) -> Int {
  error.found(components.identify(edit tx, names.from_path(name))).id
}
