// One part of a request while it's being typed, and how the typed text is read.
import time { Date }
import unicode
import ./catalog { Catalog, Item, Line, max_days }
import ./request {
  Group, Request, Supply, Truck, max_people, max_supply_units, max_truck_kilograms,
}

pub table Field | label: Str    | hint: Str {
  site          | "Site"        | "where the goods are going"
  officer       | "Officer"     | "your name"
  first_day     | "First day"   | "YYYY-MM-DD"
  days          | "Days"        | "how long the goods must last"
  group         | "Group"       | "a place or a name, if you like"
  households    | "Households"  | "how many"
  people_each   | "People each" | "the size of each household"
  item          | "Item"        | "its first letters will do"
  units         | "Quantity"    | "in units, not cartons"
  arrives       | "Arrives"     | "YYYY-MM-DD, or blank if it's on hand"
  truck_arrives | "Arrives"     | "YYYY-MM-DD"
  carries       | "Carries"     | "in whole kilograms"
}

// Each number is a place in one of the request's lists, and one just past the end is a new entry.
// That's also the row on the screen, except for trucks, which are listed by date.
pub type Subject = details | group(row: Size) | supply(row: Size) | truck(index: Size)

// What the officer knows this part of the request by. It's none for a new row.
pub fn Subject.name_in(self, request: Request) -> Text? {
  match self {
    :details => "the site and days"
    :group(row) => request.groups.get(row).map(group => if group.name.is_empty() {
      "a group of {group.households.with_noun("household", "households")}"
    } else {
      "the group {group.name}"
    })
    :supply(row) => request.supplies.get(row).map(supply => "the stock of {supply.item}")
    :truck(index) => request.trucks.get(index).map(truck => "the truck of {truck.arrives}")
  }
}

pub data Entry { subject: Subject, typed: Map<Field, Text> }
pub data Invalid { field: Field, message: Text }

pub fn Entry.new(subject: Subject, request: Request) -> Entry {
  var typed = Map<Field, Text>()
  match subject {
    :details => {
      typed[:site] = request.site
      typed[:officer] = request.officer
      typed[:first_day] = "{request.first_day}"
      typed[:days] = "{request.days}"
    }
    :group(row) => {
      group = request.groups.get(row)
      typed[:group] = text_or_blank(group?.name)
      typed[:households] = text_or_blank(group?.households)
      typed[:people_each] = text_or_blank(group?.people_each)
    }
    :supply(row) => {
      supply = request.supplies.get(row)
      typed[:item] = text_or_blank(supply?.item)
      typed[:units] = text_or_blank(supply?.units)
      typed[:arrives] = if supply?.received == true { "" } else { text_or_blank(supply?.arrives) }
    }
    :truck(index) => {
      truck = request.trucks.get(index)
      typed[:truck_arrives] = text_or_blank(truck?.arrives)
      typed[:carries] = text_or_blank(truck?.kilograms)
    }
  }

  Entry { subject, typed }
}

fn text_or_blank<T: Shown>(value: T?) -> Text {
  if value is some(shown) { "{shown}" } else { "" }
}

spec fn changes_only(subject: Subject, before: Request, after: Request) -> Bool {
  match subject {
    :details => after.groups == before.groups
      and after.supplies == before.supplies
      and after.trucks == before.trucks
      and after.mix == before.mix
      and after.agency == before.agency
    :group(row) => after == Request { ..before, groups: after.groups }
      and keeps_other_rows(before.groups, after.groups, row)
    :supply(row) => after == Request { ..before, supplies: after.supplies }
      and keeps_other_rows(before.supplies, after.supplies, row)
    :truck(index) => after == Request { ..before, trucks: after.trucks }
      and keeps_other_rows(before.trucks, after.trucks, index)
  }
}

spec fn keeps_other_rows<T: Exact + Equal>(before: [T], after: [T], row: Int) -> Bool {
  after.size == max(before.size, row + 1)
    and every at, kept in before { at == row or after[at] == kept }
}

// Returns the request with this entry in it, or fails at the first field that can't be read.
pub fn Entry.applied_to(self, request: Request, catalog: Catalog) -> Request {
  claim if succeeds { changes_only(@subject, request, result) }

  // Stock can only be entered for an item of the planning table.
  claim if succeeds and @subject is :supply(row) {
    any item in catalog.items { item.name == result.supplies[row].item }
  }

  // A received delivery keeps its date, unless another is typed.
  claim if succeeds and @subject is :supply(row) and request.supplies.get(row) is some(edited) {
    if edited.received and @trimmed(:arrives).is_empty() {
      result.supplies[row].received and result.supplies[row].arrives == edited.arrives
    } else {
      not result.supplies[row].received
    }
  }

  var changed = request
  match @subject {
    :details => {
      changed.site = @line(:site)
      changed.officer = @line(:officer)
      changed.first_day = @date(:first_day)
      changed.days = @count(:days, max_days)
    }
    :group(row) => put(edit changed.groups, row, Group {
      name: @line(:group),
      households: @count(:households, max_people),
      people_each: @count(:people_each, max_people),
    })
    :supply(row) => put(edit changed.supplies, row, @supply(request, row, catalog))
    :truck(index) => put(edit changed.trucks, index, Truck {
      arrives: @date(:truck_arrives),
      kilograms: @count(:carries, max_truck_kilograms),
    })
  }

  changed
}

fn Entry.supply(self, request: Request, row: Size, catalog: Catalog) -> Supply {
  item = @item(catalog).name
  units = @count(:units, max_supply_units)
  if not @trimmed(:arrives).is_empty() { return Supply { item, units, arrives: @date(:arrives) } }

  // Without its date, a received delivery would count toward the handouts that it missed.
  if request.supplies.get(row) is some(edited) and edited.received {
    return Supply { ..edited, item, units }
  }

  Supply { item, units }
}

fn put<T>(edit rows: List<T>, row: Size, take value: T) {
  if row == rows.size { rows.push(value) } else { rows[row] = value }
}

fn Entry.trimmed(self, field: Field) -> Str { unicode.trim(@typed[field]) }

fn Entry.line(self, field: Field) -> Line {
  Line.of(@trimmed(field))
    else fail Invalid { field, message: "{field.label} can't have control characters." }
}

// A comma has to separate thousands, so that 1,5 isn't read as 15.
fn Entry.count(self, field: Field, most: Int) -> Int {
  text = @trimmed(field)
  if text.replace(",", "").to_int() is some(count)
      and 1 <= count <= most
      and (not text.has(',') or text == count.with_commas()) {
    return count
  }

  fail Invalid {
    field,
    message: "{field.label} must be a whole number from 1 to {most.with_commas()}.",
  }
}

fn Entry.date(self, field: Field) -> Date {
  Date.parse(@trimmed(field)) else fail Invalid {
    field,
    message: "{field.label} must be a real date, written as YYYY-MM-DD.",
  }
}

fn Entry.item(self, catalog: Catalog) -> Item {
  match @matching_items(catalog) {
    [item] => item
    [] => fail Invalid { field: :item, message: "That item isn't in the planning table." }
    else => fail Invalid { field: :item, message: "Type enough of the name to pick one item." }
  }
}

// The item whose name was typed in full, or else those with a word that begins that way.
pub fn Entry.matching_items(self, catalog: Catalog) -> List<Item> {
  key = unicode.name_key(@typed[:item])
  if catalog.items.first_where(item => unicode.name_key(item.name) == key) is some(exact) {
    return [exact]
  }

  catalog.items.filter(item => " {unicode.name_key(item.name)}".contains(" {key}"))
}
