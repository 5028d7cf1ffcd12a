// The uses of all of a product's borrowed components at one time, as a release or an approval keeps
// them. An inventory refers to nothing outside itself, so no later edit can change it.
import json { Json }
import sql { Row }
import ./notices { Notice }
import ./rulings { Review }
import ./usage { Use }

// The largest product's uses would take gigabytes, since each repeats its license's text. So each
// notice and each duty's name is kept once, in `texts`. `entries` are by component, in order.
pub type Inventory {
  pub readonly texts: List<Text>,
  pub readonly entries: json.AsText<Map<Text, Entry>>,
}

pub Inventory is Row

// A use, with positions in `texts` for its duties and notices. Saved releases have this JSON.
pub data Entry is Json {
  ruling: Text,
  is_shipped: Bool,
  license: Text?,
  duties: List<Size>,
  notices: List<Size>,
}

claim every entry: Entry { json.try_decode<Entry>(json.encode(entry)) == entry }

pub fn Inventory.new(review: Review) -> Inventory {
  claim every component in review.product.components {
    if component.origin == :borrowed { result.components().has(component.name) }
  }

  claim every name: Text {
    if result.use_of(name) is some(use) {
      any at in review.product.borrowed() {
        review.product.components[at].name == name and use == usage.use_of(review, at)
      }
    }
  }

  var pool = TextPool {}, entries = Map<Text, Entry>()
  borrowed = review.product.borrowed()
  for done, at in borrowed {
    invariant every each in borrowed[..done] { entries.has(review.product.components[each].name) }
    invariant every name, entry in entries {
      any each in borrowed {
        review.product.components[each].name == name
          and stands_for(entry, pool.texts, usage.use_of(review, each))
      }
    }

    entries[review.product.components[at].name] = pack(usage.use_of(review, at), edit pool)
  }

  Inventory { texts: pool.texts, entries: json.AsText(entries) }
}

pub fn Inventory.components(self) -> List<Text> { @entries.value.keys() }

pub fn Inventory.use_of(self, component: Str) -> Use? {
  claim (result is not none) == @components().has(component)

  unpack(try @entries.value.get(component), @texts)
}

pub fn Inventory.license_of(self, component: Str) -> Text? {
  (try @entries.value.get(component)).license
}

pub spec fn is_license_text(inventory: Inventory, text: Str) -> Bool {
  any _, entry in inventory.entries.value {
    entry.notices.size > 0 and inventory.texts.get(entry.notices[0]) == text
  }
}

// Returns the required notices that are the text of some component's license.
pub fn Inventory.license_texts(self) -> Set<Text> {
  claim every text: Text { result.has(text) == is_license_text(self, text) }

  // Thousands of components may share a long text, so this only hashes each one once.
  var positions = Set<Size>()
  for _, entry in @entries.value {
    invariant every place: Size {
      positions.has(place) == any name, seen in @entries.value {
        not _rest.has(name) and seen.notices.size > 0 and seen.notices[0] == place
      }
    }

    if entry.notices.first() is some(position) { positions.add(position) }
  }

  Set.of(positions.keys().map(position => @texts[position]))
}

spec fn is_required(entries: Map<Text, Entry>, position: Size, name: Str) -> Bool {
  entries.get(name) is some(entry) and entry.notices.has(position)
}

spec fn is_listed(required_by: Map<Size, List<Text>>, position: Size, name: Str) -> Bool {
  required_by.get(position) is some(names) and names.has(name)
}

// Returns the notices report as it was when the inventory was made.
pub fn Inventory.notices(self) -> List<Notice> {
  // No notice that a component required is left out, and it's still named beside it.
  claim every name, entry in @entries.value {
    every position in entry.notices {
      any notice in result {
        @texts.get(position) == notice.text and notice.components.has(name)
      }
    }
  }

  claim every notice in result {
    every name in notice.components {
      any position: Size {
        @texts.get(position) == notice.text and is_required(@entries.value, position, name)
      }
    }
  }

  var required_by = Map<Size, List<Text>>()
  for component, entry in @entries.value {
    invariant every place: Size {
      every name: Text {
        is_listed(required_by, place, name)
          == (not _rest.has(name) and is_required(@entries.value, place, name))
      }
    }

    spec earlier = required_by
    for done, position in entry.notices {
      invariant every place: Size {
        every name: Text {
          is_listed(required_by, place, name)
            == (is_listed(earlier, place, name)
              or name == component and entry.notices[..done].has(place))
        }
      }

      required_by.get_or_insert(position, []).push(component)
    }
  }

  required_by.entry_list().map(each => Notice { text: @texts[each.key], components: each.value })
}

// ## Packing

spec fn extends(texts: [Text], earlier: [Text]) -> Bool {
  earlier.size <= texts.size and every at in 0..earlier.size { texts[at] == earlier[at] }
}

spec fn point_to(positions: [Size], texts: [Text], wanted: [Text]) -> Bool {
  positions.size == wanted.size and every at in 0..wanted.size {
    positions[at] < texts.size and texts[positions[at]] == wanted[at]
  }
}

spec fn stands_for(entry: Entry, texts: [Text], use: Use) -> Bool {
  entry.ruling == use.ruling
    and entry.is_shipped == use.is_shipped
    and entry.license == use.license
    and point_to(entry.duties, texts, use.duties)
    and point_to(entry.notices, texts, use.notices)
}

fn pack(use: Use, edit pool: TextPool) -> Entry {
  claim extends(pool.texts, (old pool).texts) and stands_for(result, pool.texts, use)

  duties = pool.add_all(use.duties)
  notices = pool.add_all(use.notices)
  Entry { ruling: use.ruling, is_shipped: use.is_shipped, license: use.license, duties, notices }
}

fn unpack(entry: Entry, texts: [Text]) -> Use {
  claim every use: Use {
    if stands_for(entry, texts, use) { result == use }
  }

  Use {
    ruling: entry.ruling,
    is_shipped: entry.is_shipped,
    license: entry.license,
    duties: entry.duties.map(position => texts[position]),
    notices: entry.notices.map(position => texts[position]),
  }
}

type TextPool { texts: List<Text> = [], positions: Map<Text, Size> = Map() }
  claim every text, position in @positions { position < @texts.size and @texts[position] == text }

// Returns the position of each text, adding those that are new.
fn TextPool.add_all(edit self, texts: [Text]) -> List<Size> {
  claim extends(@texts, old @texts) and point_to(result, @texts, texts)

  var found = List<Size>()
  for text in texts { found.push(@add(text)) }
  found
}

fn TextPool.add(edit self, text: Str) -> Size {
  if @positions.get(text) is some(known) { return known }

  position = @texts.size
  @positions[text] = position
  @texts.push(text)
  position
}
