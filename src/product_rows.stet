// Puts a product together from its rows. Nothing may be lost here, since a missing link, license or
// duty would make a refused license acceptable.
import sql { Row }
import ./chains { Part, Structure }
import ./licenses { LicenseRow }
import ./parts { PartRow }
import ./rulings { Component, Duty, License, Product }

pub data ComponentRow is Row { id: Int, component: Component }

// The first component is the product itself.
pub data ProductRows {
  components: List<ComponentRow>,
  parts: List<PartRow>,
  licenses: List<LicenseRow>,
  duties: List<Duty>,
}

// ## The rule

// Whether the product has all that the rows say, and nothing else.
pub spec fn is_made_of(product: Product, rows: ProductRows) -> Bool {
  product.components == rows.components.map(each => each.component)
    and keeps_links(product.structure.contents, rows.components, rows.parts)
    and adds_no_link(product.structure.contents, rows.components, rows.parts)
    and has_licenses(product.licenses, rows.licenses, rows.duties)
}

spec fn is_link(row: PartRow, components: [ComponentRow], container: Size, inside: Part) -> Bool {
  container < components.size
    and inside.component < components.size
    and row.container_id == components[container].id
    and row.component_id == components[inside.component].id
    and row.link == inside.link
}

spec fn keeps_links(contents: [List<Part>], components: [ComponentRow], rows: [PartRow]) -> Bool {
  every row in rows {
    any container in 0..contents.size {
      any inside in contents[container] { is_link(row, components, container, inside) }
    }
  }
}

spec fn adds_no_link(contents: [List<Part>], components: [ComponentRow], rows: [PartRow]) -> Bool {
  every container in 0..contents.size {
    every inside in contents[container] {
      any row in rows { is_link(row, components, container, inside) }
    }
  }
}

spec fn has_licenses(known: Map<Text, License>, rows: [LicenseRow], duties: [Duty]) -> Bool {
  (every row in rows { known.has(row.name) }) and every name, license in known {
    any row in rows { row.name == name and has_terms(license, row, duties) }
  }
}

spec fn has_terms(license: License, row: LicenseRow, duties: [Duty]) -> Bool {
  license.notice == row.notice
    and license.duties.map(duty => duty.name) == row.duties
    and every duty in license.duties { duties.has(duty) }
}

// ## The code

// This panics if a row names a component or a duty that wasn't read, so no verdict rests on that.
pub fn ProductRows.assemble(self) -> Product {
  claim is_made_of(result, self)

  Product {
    components: @components.map(each => each.component),
    structure: Structure.new(in_order(contents_of(@components, @parts))),
    licenses: licenses_by_name(@licenses, @duties),
  }
}

fn contents_of(components: [ComponentRow], rows: [PartRow]) -> List<List<Part>> {
  claim keeps_links(result, components, rows) and adds_no_link(result, components, rows)

  var numbers = Map<Int, Size>()
  for number, each in components { numbers[each.id] = number }

  var contents = List<List<Part>>.filled(components.size, [])
  for done, row in rows {
    invariant keeps_links(contents, components, rows[..done])

    container = numbers[row.container_id]
    inside = Part { link: row.link, component: numbers[row.component_id] }
    prove is_link(row, components, container, inside)
    contents[container].push(inside)
  }

  contents
}

// This settles which of two equally short chains is shown.
fn in_order(take contents: List<List<Part>>) -> List<List<Part>> {
  claim result.size == (old contents).size
  claim every at in 0..result.size { is_permutation(result[at], (old contents)[at]) }

  for container in 0..contents.size {
    contents[container].sort_by(each => (each.component, Int(each.link)))
  }

  contents
}

fn licenses_by_name(rows: [LicenseRow], duties: [Duty]) -> Map<Text, License> {
  claim has_licenses(result, rows, duties)

  by_name = Map.of(duties, duty => (duty.name, duty))
  var known = Map<Text, License>()
  for done, row in rows {
    invariant has_licenses(known, rows[..done], duties)

    license = License { duties: row.duties.map(name => by_name[name]), notice: row.notice }
    known[row.name] = license
  }

  known
}
