// The uses of all of a product's borrowed components at one time, as a release or an approval keeps
// them. An inventory refers to nothing outside itself, so no later edit can change it.
import json { Json }
import sql { Row }
import ./notices { Notice }
import ./rulings { Review }
import ./usage { Use }

// The largest product's uses would take gigabytes, since each repeats its license's text. So each
// notice and each duty's name is kept once, in `texts`. `entries` are by component, in order.
pub type Inventory {
  pub readonly texts: List<Text>,
  pub readonly entries: json.AsText<Map<Text, Entry>>,
}

pub Inventory is Row

// A use, with positions in `texts` for its duties and notices. Saved releases have this JSON.
pub data Entry is Json {
  ruling: Text,
  is_shipped: Bool,
  license: Text?,
  duties: List<Size>,
  notices: List<Size>,
}

pub fn Inventory.new(review: Review) -> Inventory {
  var pool = TextPool {}, entries = Map<Text, Entry>()
  for at in review.product.borrowed() {
    entries[review.product.components[at].name] = pack(usage.use_of(review, at), edit pool)
  }

  Inventory { texts: pool.texts, entries: json.AsText(entries) }
}

pub fn Inventory.components(self) -> List<Text> { @entries.value.keys() }

pub fn Inventory.use_of(self, component: Str) -> Use? {
  unpack(try @entries.value.get(component), @texts)
}

// Returns the notices report as it was when the inventory was made.
pub fn Inventory.notices(self) -> List<Notice> {
  var required_by = Map<Size, List<Text>>()
  for component, entry in @entries.value {
    for position in entry.notices { required_by.get_or_insert(position, []).push(component) }
  }

  required_by.entry_list().map(each => Notice { text: @texts[each.key], components: each.value })
}

fn pack(use: Use, edit pool: TextPool) -> Entry {
  duties = pool.add_all(use.duties)
  notices = pool.add_all(use.notices)
  Entry { ruling: use.ruling, is_shipped: use.is_shipped, license: use.license, duties, notices }
}

fn unpack(entry: Entry, texts: [Text]) -> Use {
  Use {
    ruling: entry.ruling,
    is_shipped: entry.is_shipped,
    license: entry.license,
    duties: entry.duties.map(position => texts[position]),
    notices: entry.notices.map(position => texts[position]),
  }
}

type TextPool { texts: List<Text> = [], positions: Map<Text, Size> = Map() }

// Returns the position of each text, adding those that are new.
fn TextPool.add_all(edit self, texts: [Text]) -> List<Size> {
  var found = List<Size>()
  for text in texts { found.push(@add(text)) }
  found
}

fn TextPool.add(edit self, text: Str) -> Size {
  if @positions.get(text) is some(known) { return known }

  position = @texts.size
  @positions[text] = position
  @texts.push(text)
  position
}
