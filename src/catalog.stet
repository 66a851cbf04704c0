// What the agency supplies to the form: its planning table, and the packs in its warehouse.
import json { Json }
import unicode

// Text that's safe to put on one line of the screen or the requisition.
pub type Line = Text where is_printable(it), "can't have control characters"
pub type Name = Line where not unicode.trim(it).is_empty(), "can't be blank"

fn is_printable(text: Str) -> Bool {
  text.char_list().all(char => not char.is_unsafe_to_print() and char is not '\n' | '\t')
}

// These ranges are far beyond any real catalog. They keep the arithmetic from overflowing.
pub const max_days = 3650

pub type Grams = Int where 1 <= it <= 10_000_000
pub type Allowance = Int where 1 <= it <= 10_000
pub type Days = Int where 1 <= it <= max_days
pub type PackCount = Int where 0 <= it <= 1_000_000
pub type UnitsInPack = Int where 1 <= it <= 1_000_000

pub type Recipient = person | household

// A row of the planning table. Each person or household gets `allowance` units, either once or for
// every `every_days` days. `grams` is the weight of one unit.
pub data Item {
  name: Name,
  unit: Name,
  grams: Grams,
  allowance: Allowance,
  per: Recipient,
  every_days: Days? = none,
}

// A kit or a carton. `grams` includes the packaging, and `contents` goes by the items' names.
pub data Pack { name: Name, grams: Grams, stock: PackCount, contents: Map<Text, UnitsInPack> }

pub fn Pack.is_kit(self) -> Bool { @contents.size > 1 }

pub fn Pack.units_of(self, item: Str) -> Size {
  // The rules for an order are stated with this function, so they'd share a slip in it.
  claim result == if @contents.has(item) { Int(@contents[item]) } else { 0 }

  if @contents.get(item) is some(units) { units } else { 0 }
}

pub data Catalog { agency: Name, items: List<Item>, packs: List<Pack> }
Catalog is Json

pub fn Catalog.has_item(self, name: Str) -> Bool { @items.any(item => item.name == name) }

pub type Mistake =
  | repeated_name(Text)
  | empty_pack(Text)
  | unknown_item(pack: Text, item: Text)
  | too_light(Text)

pub Mistake is Shown {
  fn text(self) -> LogLine {
    match self {
      :repeated_name(name) => "{name} is listed twice"
      :empty_pack(pack) => "{pack} has no contents"
      :unknown_item(pack, item) => "{pack} holds {item}, which isn't in the planning table"
      :too_light(pack) => "{pack} weighs less than its contents"
    }
  }
}

// An unknown field is refused, since a misspelled `every_days` would otherwise shrink a need.
pub fn Catalog.from_json(bytes: [u8]) -> Catalog {
  catalog = json.decode_strict<Catalog>(bytes)
  check_distinct(catalog.items.map(item => item.name))
  check_distinct(catalog.packs.map(pack => pack.name))
  for pack in catalog.packs { catalog.check_pack(pack) }
  catalog
}

fn check_distinct(names: [Name]) {
  var seen = Set<Text>()
  for name in names {
    key = unicode.name_key(name)
    if seen.has(key) { fail Mistake.repeated_name(name) }
    seen.add(key)
  }
}

fn Catalog.check_pack(self, pack: Pack) {
  if pack.contents.is_empty() { fail Mistake.empty_pack(pack.name) }
  for item, _ in pack.contents {
    if not @has_item(item) { fail Mistake.unknown_item(pack.name, item) }
  }

  if @contents_grams(pack) > pack.grams { fail Mistake.too_light(pack.name) }
}

// The weight of a pack without its packaging.
pub fn Catalog.contents_grams(self, pack: Pack) -> i128 {
  @items.sum(item => i128(item.grams) * pack.units_of(item.name))
}

const sample_json: [u8] = embed "sample_catalog.json"

pub fn Catalog.sample() -> Catalog {
  Catalog.from_json(sample_json) catch _ { panic("the sample catalog is valid") }
}
