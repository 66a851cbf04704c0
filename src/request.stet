// What the relief officer enters: who is to be served, for how long, what they have already, and
// the trucks that will bring the rest.
import json { Json }
import time { Date }
import ./catalog { Catalog, Days, Line, Name, Recipient }
import ./mixes { Aim }

// These ranges are far beyond any real request. They keep the arithmetic from overflowing.
pub const max_people = 100_000_000
pub const max_supply_units = 1_000_000_000

pub type Headcount = Int where 0 <= it <= max_people
pub type GroupCount = Int where 1 <= it <= max_people
pub type SupplyUnits = Int where 1 <= it <= max_supply_units

// Households of one size.
pub data Group { name: Line, households: GroupCount, people_each: GroupCount }

pub fn Group.people(self) -> Size { @households * @people_each }

// A delivery, or stock that's there from the start if it has no date. A delivery that's been
// received keeps its date, since it's still no help to the handouts before that.
pub data Supply { item: Name, units: SupplyUnits, arrives: Date? = none, received: Bool = false }

Supply is Json { omits_defaults = true }

pub fn Supply.is_on_hand(self) -> Bool { @arrives is none or @received }

pub const max_truck_kilograms = 1_000_000

pub type TruckKilograms = Int where 1 <= it <= max_truck_kilograms

// `kilograms` is the most that it carries.
pub data Truck { arrives: Date, kilograms: TruckKilograms }

pub data Request {
  // The agency of the last catalog that was named for this request, if one ever was.
  agency: Name? = none,
  site: Line = "",
  officer: Line = "",
  first_day: Date,
  days: Days = 30,
  groups: List<Group> = [],
  supplies: List<Supply> = [],
  // These are in the order entered, which settles a tie of dates.
  trucks: List<Truck> = [],
  mix: Aim = :lightest,
}

Request is Json { is_saved = true }

pub fn Request.to_json(self) -> Text {
  // That the reader never refuses this text is only tested.
  claim if Request.from_json(result) returns found { found == self }

  json.pretty(json.encode(self)) + "\n"
}

// An unknown field is refused, because the next save would drop it.
pub fn Request.from_json(bytes: [u8]) -> Request { json.decode_strict<Request>(bytes) }

// Why a request can't be planned, though each of its entries is in range.
pub type Refusal = too_many_people | ends_too_late

pub fn Refusal.message(self) -> Text {
  match self {
    :too_many_people => "A request can serve at most {max_people.with_commas()} people."
    :ends_too_late => "The last day would be after the year 9999."
  }
}

pub data Population { households: Headcount, people: Headcount }

pub fn Population.count(self, recipient: Recipient) -> Headcount {
  match recipient {
    :person => @people
    :household => @households
  }
}

pub spec fn Request.has_population(self, population: Population) -> Bool {
  population.households == @groups.sum(group => group.households)
    and population.people == @groups.sum(group => group.households * group.people_each)
}

pub fn Request.population(self) -> Population {
  claim if succeeds { @has_population(result) }

  var total = Population { households: 0, people: 0 }
  for group in @groups {
    total.people = Headcount.of(total.people + group.people()) else fail Refusal.too_many_people
    total.households += group.households
  }

  total
}

pub fn Request.last_day(self) -> Date {
  @first_day.plus_days(@days - 1) else fail Refusal.ends_too_late
}

// A truck's `index` is its place in `trucks`, as entered. Its `row` is its place by date, which is
// how trucks are listed, numbered and loaded.
data ListedTruck { index: Size, truck: Truck }

fn Request.rows_by_date(self) -> List<ListedTruck> {
  claim is_permutation(result.map(listed => listed.truck), @trucks)

  var rows = List.filled_by(@trucks.size, index => ListedTruck { index, truck: @trucks[index] })
  prove rows.map(listed => listed.truck) == @trucks
  rows.sort_by(listed => listed.truck.arrives.day_number())
  rows
}

pub fn Request.truck_index(self, row: Size) -> Size? { @rows_by_date().get(row)?.index }

pub fn Request.truck_row(self, index: Size) -> Size {
  @rows_by_date().find_where(listed => listed.index == index) else panic("every truck is listed")
}

pub fn Request.trucks_by_date(self) -> List<Truck> {
  claim is_permutation(result, @trucks) and are_by_date(result)

  @rows_by_date().map(listed => listed.truck)
}

pub spec fn are_by_date(trucks: [Truck]) -> Bool {
  every later in 0..trucks.size {
    every earlier in 0..later {
      trucks[earlier].arrives.day_number() <= trucks[later].arrives.day_number()
    }
  }
}

// The supply in this row has been marked as received, and nothing else has changed.
pub spec fn Request.follows_receipt(self, before: Request, row: Size) -> Bool {
  self == Request { ..before, supplies: @supplies }
    and receives_only(before.supplies, @supplies, row)
}

pub spec fn receives_only(before: [Supply], after: [Supply], row: Size) -> Bool {
  after.size == before.size and every at, supply in before {
    after[at] == if at == row { Supply { ..supply, received: true } } else { supply }
  }
}

pub fn Request.unknown_items(self, catalog: Catalog) -> List<Name> {
  var names = List<Name>()
  for supply in @supplies {
    if not catalog.has_item(supply.item) { names.push_unique(supply.item) }
  }

  names
}
