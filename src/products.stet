// Reads a product, which is any component of our own, with all that it contains and their licenses.
import error
import sql
import server/db { Tx }
import server/row
import ./access
import ./components
import ./licenses { LicenseRow }
import ./names { Name }
import ./parts { PartRow }
import ./product_rows { ComponentRow, ProductRows, is_made_of }
import ./query_plans
import ./rulings { Duty, Product }

// A product is judged whole, in memory. One that's larger is refused, and never judged in part.
const max_components = 20_000
const max_parts = 200_000
const max_notice_bytes = 32_000_000

pub fn own_id(edit tx: Tx, name: Name) -> Int {
  found = components.identify(edit tx, name) else fail not_our_own()
  if found.origin != :own { fail not_our_own() }
  found.id
}

pub fn not_our_own() -> error.Error {
  error.not_found("there's no component of our own with that name")
}

// The product's components are in order of name, after the product itself.
pub fn load(edit tx: Tx, id: Int) -> Product {
  claim if succeeds {
    any read_rows(_, asked) returned rows { asked == id and is_made_of(result, rows) }
  }

  read_rows(edit tx, id).assemble()
}

fn read_rows(edit tx: Tx, id: Int) -> ProductRows {
  query_plans.prefer_indexes(edit tx)
  ids = contained_ids(edit tx, id)
  check_notice_size(edit tx, ids)
  contained = tx.all<ComponentRow>(
    "select * from {access.components()} where id = any({ids}) order by id <> {id}, name"
  )
  links = read_parts(edit tx, ids)
  offered = tx.all<LicenseRow>("select * from {licenses_offered(ids)} offered")
  duty_names = Set.of(offered.flat_map(each => each.duties)).keys()
  duties = tx.all<Duty>("select * from {access.duties()} where name = any({duty_names})")
  ProductRows { components: contained, parts: links, licenses: offered, duties }
}

// This follows every kind of link. `union` visits each component once, so a cycle ends. The
// subquery looks up each container by its index. A join may scan all the parts at every level.
fn contained_ids(edit tx: Tx, id: Int) -> List<Int> {
  claim if succeeds { result.size <= max_components }  // So `limit` cut nothing off.

  ids = tx.all<Int>("""
    with recursive contained (id) as (
      select {id}::bigint
      union
      select unnest(array(select component_id from {access.parts()} where container_id = contained.id))
      from contained)
    select id from contained limit {max_components + 1}
    """)
  if ids.size > max_components { fail too_large(max_components, "components") }
  ids
}

fn read_parts(edit tx: Tx, ids: [Int]) -> List<PartRow> {
  claim if succeeds { result.size <= max_parts }  // So `limit` cut nothing off.

  rows = tx.all<PartRow>(
    "select * from {access.parts()} where container_id = any({ids}) limit {max_parts + 1}"
  )
  if rows.size > max_parts { fail too_large(max_parts, "links") }
  rows
}

fn licenses_offered(ids: [Int]) -> sql.Rows<LicenseRow> {
  """
    select * from {licenses.rows()} known
    where name in (select unnest(licenses) from {access.components()} where id = any({ids}))
    """
}

fn check_notice_size(edit tx: Tx, ids: [Int]) {
  bytes = row.required(tx.one<Int>("""
    select coalesce(sum(octet_length(notice)), 0) from (
      select notice from {access.components()} where id = any({ids})
      union all
      select notice from {licenses_offered(ids)} offered) notices
    """))
  if bytes > max_notice_bytes { fail too_large(max_notice_bytes, "bytes of notices") }
}

fn too_large(limit: Int, what: Literal) -> error.Error {
  error.new(422, "the product has over {limit} {what}", code: "product_too_large")
}
