import random
import ./catalog { Catalog, Item, Pack }
import ./fixtures { date, delta, households_of_five, hundred_households, riverside, truck }
import ./mixes { Aim }
import ./request { Group, Request, Supply, Truck }

test "a whole requisition" {
  expected = """
    RELIEF SUPPLY REQUISITION
      Agency   Sample agency (made-up figures)
      Site     Riverside
      Officer  A. Okafor
      Period   2027-02-01 to 2027-03-17 (45 days)
      Serves   200 households, 1,040 people
      Mix      Lightest: 257 kits and 24 cartons
      Weight   3,375.3 kg

    HOUSEHOLDS
      Group      Households  People each  People
      School            120            4     480
      East bank          80            7     560

    ORDER
      Pack                Kind    Order  In stock      Weight
      Family kit          kit        23       150    338.1 kg
      Hygiene kit         kit       158       300    647.8 kg
      Shelter kit         kit        76        80  2,082.4 kg
      Soap carton, small  carton      2        30     11.8 kg
      Tablet carton       carton      4        12     11.6 kg
      Pad carton          carton      6        25     38.4 kg
      Blanket carton      carton      4        50     76.8 kg
      Mat carton          carton      2        16     42.0 kg
      Tarpaulin carton    carton      5        24    110.0 kg
      Bucket carton       carton      1        10     16.4 kg

    HOW EACH NEED IS MET (need = on hand + incoming + ordered + short)
      Item           Unit      Need  On hand  Incoming  Ordered  Short
      Soap           bars     3,120        0     1,040    2,080      0
      Water tablets  strips   1,800        0         0    1,800      0
      Sanitary pads  packets    900        0         0      900      0
      Blankets       pieces   1,040      140         0      900      0
      Sleeping mats  pieces     400        0         0      400      0
      Tarpaulins     sheets     200        0         0      200      0
      Jerrycans      cans       400      400         0        0      0
      Buckets        pieces     200        0         0      200      0

    STILL SHORT
      None.

    SURPLUS (beyond the need, and not counted above)
      Item           Unit     From this order  On hand or incoming
      Soap           bars                   2                    0
      Water tablets  strips               200                    0
      Sanitary pads  packets               20                    0
      Jerrycans      cans                  46                   50
      Buckets        pieces                 1                    0

    ARRIVING TOO LATE (not counted above)
      Item      Unit    Too late
      Soap      bars         460
      Blankets  pieces       300

    WHAT THE ORDER HOLDS (with its surplus)
      Item           Needed by   Comes in            Packs x each  Units
      Soap           2027-02-01  Family kit                23 x 6    138
                                 Hygiene kit             158 x 12  1,896
                                 Soap carton, small        2 x 24     48
      Water tablets  2027-02-01  Tablet carton            4 x 500  2,000
      Sanitary pads  2027-02-01  Hygiene kit              158 x 4    632
                                 Pad carton                6 x 48    288
      Blankets       2027-02-01  Family kit                23 x 4     92
                                 Shelter kit              76 x 10    760
                                 Blanket carton            4 x 12     48
      Sleeping mats  2027-02-01  Family kit                23 x 2     46
                                 Shelter kit               76 x 4    304
                                 Mat carton                2 x 25     50
      Tarpaulins     2027-02-01  Family kit                23 x 1     23
                                 Shelter kit               76 x 2    152
                                 Tarpaulin carton           5 x 5     25
      Jerrycans      not needed  Family kit                23 x 2     46
      Buckets        2027-02-01  Family kit                23 x 1     23
                                 Hygiene kit              158 x 1    158
                                 Bucket carton             1 x 20     20
    """
  expect text(Plan(Catalog.sample(), riverside())) == expected + "\n"
}

// Returns the cells of each row in a section, as a reader sees them.
fn rows_under(title: Str, written: Str) -> List<List<Text>> {
  found = written.split_text("\n\n").first_where(block => block.starts_with(title))
    else panic("no {title}")
  found.lines()[2..].map(
    line => line.split_text("  ").filter(cell => not cell.is_blank()).map(cell => "{cell.trim()}")
  )
}

fn joined_rows(title: Str, written: Str) -> List<Text> {
  rows_under(title, written).map(row => row.join("|"))
}

fn figure(cell: Str) -> Int {
  cell.replace(",", "").to_int() else panic("{cell} isn't whole")
}

test "a shortfall comes with its reason" {
  var catalog = Catalog.sample()
  catalog.packs.retain(pack => not pack.contents.has("Water tablets"))
  written = text(Plan(catalog, Request { ..riverside(), mix: :cartons_only }))
  expect joined_rows("STILL SHORT", written) == [
    "Water tablets|strips|1,800|2027-02-01|The warehouse has no more.",
    "Blankets|pieces|300|2027-02-01|The warehouse has more only in kits.",
    "Tarpaulins|sheets|80|2027-02-01|The warehouse has more only in kits.",
  ]
}

test "a shortfall is dated by the first handout that the order and the deliveries leave short" {
  (arrives, soap) = each(
    ("", "7,680|2027-03-31"),
    ("2027-03-31", "3,680|2027-04-30"),
    ("2027-04-01", "3,680|2027-03-31"),
  )
  var request = households_of_five(400, 90)
  if arrives != "" {
    request.supplies.push(Supply { item: "Soap", units: 4000, arrives: date(arrives) })
  }

  written = text(Plan(delta(), request))
  expect written.contains("STILL SHORT\n  Item     Unit    Short  Short from  Why\n")
  expect joined_rows("STILL SHORT", written) == [
    "Soap|bars|{soap}|The warehouse has no more.",
    "Buckets|pieces|100|2027-03-01|The warehouse has no more.",
  ]
}

test "a shortfall has a date when nothing is ordered" {
  var catalog = delta()
  for edit pack in catalog.packs { pack.stock = 0 }
  written = text(Plan(catalog, households_of_five(100, 60, [Supply { item: "Soap", units: 1000 }])))
  expect written.contains("ORDER\n  None.")
  expect joined_rows("STILL SHORT", written) == [
    "Soap|bars|1,000|2027-03-31|The warehouse has no more.",
    "Buckets|pieces|100|2027-03-01|The warehouse has no more.",
  ]
}

fn random_plan(seed: u64) -> Plan {
  var rng = random.new(seed), catalog = Catalog.sample(), request = riverside()
  for edit pack in catalog.packs { pack.stock = rng.below(8) }
  request.days = 1 + rng.below(100)
  request.mix = Aim.all[rng.below(Aim.all.size)]
  request.groups = [
    Group { name: "", households: 1 + rng.below(60), people_each: 1 + rng.below(9) },
  ]
  request.supplies = List.filled_by(rng.below(12), _ => Supply {
    item: catalog.items[rng.below(catalog.items.size)].name,
    units: 1 + rng.below(200),
    arrives: if rng.below(3) == 0 { none } else { request.first_day.plus_days(rng.below(60) - 10) },
  })

  for edit supply in request.supplies {
    supply.received = supply.arrives is not none and rng.below(2) == 0
  }

  Plan(catalog, request)
}

test "the figures that are written add up, and stay within the warehouse's stock" (seed: u64) {
  plan = random_plan(seed)
  written = text(plan)

  var arriving = Map<Text, Int>()
  for supply in plan.request.supplies { arriving.get_or_insert(supply.item, 0) += supply.units }
  for row in rows_under("ORDER", written) {
    pack =
      plan.catalog.packs.first_where(listed => listed.name == row[0]) else panic("no such pack")
    expect 1 <= figure(row[2]) <= pack.stock
    for item, units in pack.contents { arriving.get_or_insert(item, 0) += units * figure(row[2]) }
  }

  // Every unit that reaches the site is written once: as cover, as surplus or as too late.
  var shortfalls = List<(Text, Text)>()
  for row in rows_under("HOW EACH", written) {
    covered = row[3..6].sum(cell => figure(cell))
    expect figure(row[2]) == covered + figure(row[6])
    arriving.get_or_insert(row[0], 0) -= covered
    if row[6] != "0" { shortfalls.push((row[0], row[6])) }
  }

  for row in rows_under("SURPLUS", written) + rows_under("ARRIVING TOO LATE", written) {
    arriving[row[0]] -= row[2..].sum(cell => figure(cell))
  }

  expect arriving.values().all(units => units == 0)
  expect rows_under("STILL SHORT", written).map(row => (row[0], row[2])) == shortfalls
}

// The packs that the requisition orders, with their counts.
fn written_order(catalog: Catalog, written: Str) -> List<(Pack, Int)> {
  rows_under("ORDER", written).map(row => {
    pack = catalog.packs.first_where(listed => listed.name == row[0]) else panic("no such pack")
    (pack, figure(row[2]))
  })
}

fn as_kilograms(grams: Int) -> Text {
  rounded = grams.round_up(100)
  "{(rounded / 1000).with_commas()}.{rounded % 1000 / 100} kg"
}

test "the order that's written is the chosen mix's, with its packs' weights" (seed: u64) {
  plan = random_plan(seed)
  written = text(plan)
  mix = plan.mixes.first_where(listed => listed.aim == plan.request.mix) else panic("no such mix")

  var rows = List<Text>(), grams = 0, kits = 0, cartons = 0
  for at, pack in plan.catalog.packs {
    count: Int = mix.counts[at]
    if count == 0 { continue }
    kind = if pack.name.contains("kit") { "kit" } else { "carton" }
    if kind == "kit" { kits += count } else { cartons += count }
    grams += count * pack.grams
    rows.push("{pack.name}|{kind}|{count}|{pack.stock}|{as_kilograms(count * pack.grams)}")
  }

  expect joined_rows("ORDER", written) == rows
  expect written.lines().has("  Weight   {as_kilograms(grams)}")
  packs = "{kits.with_noun("kit", "kits")} and {cartons.with_noun("carton", "cartons")}"
  expect written.lines().has("  Mix      {plan.request.mix.title}: {packs}")
}

// What becomes of an item's supplies at a site that orders nothing.
data Storeroom {
  need: Int = 0,
  on_hand: Int = 0,
  incoming: Int = 0,
  missing: Int = 0,
  left_over: Int = 0,
  runs_out: Text = "not needed",
}

// A plain model that goes through the period a day at a time, and shares no code with the program.
fn live_through(request: Request, item: Item) -> Storeroom {
  recipients = request.groups.sum(
    group => group.households * if item.per is :person { group.people_each } else { 1 }
  )
  interval = item.every_days else request.days
  supplies = request.supplies.filter(supply => supply.item == item.name)
  present = supplies.sum(supply => if supply.arrives is none { Int(supply.units) } else { 0 })

  var room = Storeroom {}
  for elapsed in 0..request.days {
    if elapsed % interval != 0 { continue }
    today = request.first_day.plus_days(elapsed) else panic("the period has ended by 9999")
    deliveries = supplies.filter(supply => supply.arrives is some(day) and day <= today)
    received = deliveries.sum(supply => if supply.received { Int(supply.units) } else { 0 })
    promised = deliveries.sum(supply => Int(supply.units)) - received

    due = (recipients * item.allowance * min(interval, request.days - elapsed)).ceil_div(interval)
    room.need += due
    from_stock = min(due, present + received - room.on_hand)
    from_deliveries = min(due - from_stock, promised - room.incoming)
    lacking = due - from_stock - from_deliveries
    if lacking > 0 and room.missing == 0 { room.runs_out = "{today}" }
    room.on_hand += from_stock
    room.incoming += from_deliveries
    room.missing += lacking
  }

  room.left_over = supplies.sum(supply => Int(supply.units)) - room.on_hand - room.incoming
  room
}

test "each item's rows agree with living through the period" (seed: u64) {
  plan = random_plan(seed)
  written = text(plan)
  order = written_order(plan.catalog, written)

  var met = List<Text>(), surplus = List<Text>(), late = List<Text>(), held = List<Text>()
  for item in plan.catalog.items {
    room = live_through(plan.request, item)
    var shipped = 0
    for (pack, count) in order {
      units = pack.contents.get(item.name) else continue
      lead = if shipped == 0 { "{item.name}|{room.runs_out}|" } else { "" }
      held.push("{lead}{pack.name}|{count} x {units}|{(count * units).with_commas()}")
      shipped += count * units
    }

    ordered = min(shipped, room.missing)
    met.push(item_row(item, [
      room.need,
      room.on_hand,
      room.incoming,
      ordered,
      room.missing - ordered,
    ]))
    spare = if room.missing == 0 { room.left_over } else { 0 }
    if shipped > ordered or spare > 0 { surplus.push(item_row(item, [shipped - ordered, spare])) }
    if room.left_over > spare { late.push(item_row(item, [room.left_over])) }
  }

  expect joined_rows("HOW EACH", written) == met
  expect joined_rows("SURPLUS", written) == surplus
  expect joined_rows("ARRIVING TOO LATE", written) == late
  expect joined_rows("WHAT THE ORDER HOLDS", written) == held
}

test "a site that has the whole order from the first day runs out on the day that's written" (
  seed: u64,
) {
  plan = random_plan(seed)
  written = text(plan)
  var stocked = copy plan.request
  for (pack, count) in written_order(plan.catalog, written) {
    for item, units in pack.contents {
      stocked.supplies.push(Supply { item, units: count * units })
    }
  }

  expect rows_under("STILL SHORT", written).map(row => "{row[0]} {row[3]}")
    == plan.catalog.items.filter_map(item => {
      room = live_through(stocked, item)
      if room.missing > 0 { "{item.name} {room.runs_out}" } else { none }
    })
}

fn item_row(item: Item, figures: [Int]) -> Text {
  "{item.name}|{item.unit}|{figures.map(units => units.with_commas()).join("|")}"
}

test "the reason that's given for a shortfall is true" (seed: u64) {
  plan = random_plan(seed)
  for row in rows_under("STILL SHORT", text(plan)) {
    is_in_a_kit = plan.catalog.packs.any(
      pack => pack.name.contains("kit") and pack.stock > 0 and pack.contents.has(row[0])
    )
    expect row[4]
      == if plan.request.mix is :cartons_only and is_in_a_kit {
        "The warehouse has more only in kits."
      } else {
        "The warehouse has no more."
      }
  }
}

test "the screen's figures for a mix are those of the requisition that it would give" (seed: u64) {
  var plan = random_plan(seed)
  compared = mix_tables.comparison(plan).rows
  for at, aim in Aim.all {
    plan.choose(aim)
    written = text(plan)
    (met, surplus) = (rows_under("HOW EACH", written), rows_under("SURPLUS", written))
    var outcome = List<List<Text>>(), surplus_grams = 0
    for row, item in plan.catalog.items {
      over =
        surplus.first_where(cells => cells[0] == item.name).map(cells => figure(cells[2])) else 0
      outcome.push([item.name, met[row][6], over.with_commas()])
      surplus_grams += over * item.grams
    }

    expect mix_tables.outcome(plan).rows == outcome
    [title, kits, cartons, weight, surplus_weight, items_short] =
      compared[at] else panic("six columns")
    expect written.contains("{title}: {kits} kit") and written.contains(" and {cartons} carton")
    expect written.contains("Weight   {weight}\n") and surplus_weight == as_kilograms(surplus_grams)
    expect figure(items_short) == rows_under("STILL SHORT", written).size
  }
}

test "the stock page agrees with living through the period" (seed: u64) {
  plan = random_plan(seed)
  rows = need_tables.left_to_request(plan).rows
  for at, item in plan.catalog.items {
    room = live_through(plan.request, item)
    (late, spare) = if room.missing > 0 { (room.left_over, 0) } else { (0, room.left_over) }
    expect rows[at][0] == item.name
    expect rows[at][1..].map(cell => figure(cell))
      == [room.need, room.on_hand, room.incoming, room.missing, late, spare]
  }
}

test "receiving a delivery changes nothing that's written but its item's On hand and Incoming" (
  seed: u64,
) {
  drawn = random_plan(seed)
  var request = Request { ..drawn.request, trucks: [truck("02-01", 90), truck("02-20", 200)] }
  row = request.supplies.find_where(supply => not supply.is_on_hand()) else return
  before = text(Plan(drawn.catalog, request))
  request.supplies[row].received = true
  after = text(Plan(drawn.catalog, request))

  expect after.cut_text("HOW EACH").0 == before.cut_text("HOW EACH").0
  expect after.cut_text("STILL SHORT").1 == before.cut_text("STILL SHORT").1
  earlier = rows_under("HOW EACH", before)
  for at, cells in rows_under("HOW EACH", after) {
    expect cells[..3] == earlier[at][..3] and cells[5..] == earlier[at][5..]
    expect cells[0] == request.supplies[row].item or cells == earlier[at]
  }
}

fn weights_due(plan: Plan) -> List<Text> {
  truck_tables.weights_due(plan).rows.map(row => row.join("|"))
}

test "trucks add a line after the weight and four sections after the order, and nothing else" {
  sections = """
    TRUCKS
      Truck  Arrives     Carries      Load
          1  2027-03-01   360 kg  360.0 kg
          2  2027-03-31   250 kg  202.2 kg

    LOADS
      Truck  Pack         Count    Weight
          1  Hygiene kit    100  360.0 kg
          2  Hygiene kit      7   25.2 kg
          2  Soap carton     30  177.0 kg

    NO TRUCK YET
      None.

    DELAYED
      None.
    """
  expect text(Plan(delta(), hundred_households([truck("03-31", 250), truck("03-01", 360)])))
    == text(Plan(delta(), hundred_households()))
      .replace("Weight   562.2 kg\n", "Weight   562.2 kg\n  Trucks   2 trucks, 0 items delayed\n")
      .replace("HOW EACH", "{sections}\n\nHOW EACH")
}

test "kits are drawn on first, even if the catalog lists a carton first" {
  var catalog = delta()
  catalog.packs.reverse()
  written = text(Plan(catalog, hundred_households([truck("03-31", 250), truck("03-01", 360)])))
  expect joined_rows("LOADS", written)
    == ["1|Hygiene kit|100|360.0 kg", "2|Soap carton|30|177.0 kg", "2|Hygiene kit|7|25.2 kg"]
}

test "a kit that misses its truck delays only the item that can't do without it" {
  written = text(Plan(delta(), hundred_households([truck("03-31", 250), truck("03-01", 359)])))
  expect joined_rows("TRUCKS", written)
    == ["1|2027-03-01|359 kg|356.4 kg", "2|2027-03-31|250 kg|205.8 kg"]
  expect joined_rows("LOADS", written)
    == ["1|Hygiene kit|99|356.4 kg", "2|Hygiene kit|8|28.8 kg", "2|Soap carton|30|177.0 kg"]
  expect joined_rows("DELAYED", written) == ["Buckets|pieces|1|2027-03-01|2027-03-31"]
  expect written.contains("Trucks   2 trucks, 1 item delayed\n")
  expect written.contains("STILL SHORT\n  None.")
}

test "packs with no truck are listed, and their surplus isn't delayed" {
  written = text(Plan(delta(), hundred_households([truck("02-27", 400)])))
  expect written.contains("Trucks   1 truck, 1 item delayed\n")
  expect joined_rows("TRUCKS", written) == ["1|2027-02-27|400 kg|397.0 kg"]
  expect joined_rows("LOADS", written) == ["1|Hygiene kit|107|385.2 kg", "1|Soap carton|2|11.8 kg"]
  sections = """
    NO TRUCK YET
      Pack         Count    Weight  Due
      Soap carton     28  165.2 kg  2027-03-31

    DELAYED
      Item  Unit  Delayed  From        Until
      Soap  bars      668  2027-03-31  no truck
    """
  expect written.contains("{sections}\n\n")
}

test "an empty truck is listed, and one after the period is still loaded" {
  trucks: List<Truck> = [truck("02-27", 400), truck("02-27", 5), truck("05-10", 1000)]
  written = text(Plan(delta(), hundred_households(trucks)))
  expect joined_rows("TRUCKS", written)[1..]
    == ["2|2027-02-27|5 kg|0.0 kg", "3|2027-05-10|1,000 kg|165.2 kg"]
  expect joined_rows("LOADS", written)[2..] == ["3|Soap carton|28|165.2 kg"]
  expect joined_rows("DELAYED", written) == ["Soap|bars|668|2027-03-31|2027-05-10"]
}

test "a delivery puts off the order's due day only if it's in time" {
  is_in_time = each(true, false)
  supplies: List<Supply> = [
    Supply { item: "Buckets", units: 100 },
    Supply {
      item: "Soap",
      units: 1000,
      arrives: date(if is_in_time { "2027-03-01" } else { "2027-03-02" }),
    },
  ]
  plan = Plan(delta(), Request { ..hundred_households([truck("03-31", 300)]), supplies })
  expect text(plan).contains("24 kits and 30 cartons")
  if is_in_time {
    expect weights_due(plan) == ["2027-03-31|263.4 kg"] and text(plan).contains("DELAYED\n  None.")
  } else {
    expect weights_due(plan) == ["2027-03-01|263.4 kg"]
    expect joined_rows("DELAYED", text(plan)) == ["Soap|bars|1,000|2027-03-01|2027-03-31"]
  }
}

test "a shortfall isn't delayed, and a late truck doesn't move its date" {
  plan = Plan(delta(), Request { ..households_of_five(400, 90), trucks: [truck("03-03", 2000)] })
  written = text(plan)
  expect written.contains("300 kits and 30 cartons") and written.contains("NO TRUCK YET\n  None.")
  expect weights_due(plan) == ["2027-03-01|1,180.3 kg", "2027-03-31|76.7 kg"]
  expect joined_rows("DELAYED", written)
    == ["Soap|bars|4,000|2027-03-01|2027-03-03", "Buckets|pieces|300|2027-03-01|2027-03-03"]
  expect rows_under("STILL SHORT", written).map(row => row[..4].join("|"))
    == ["Soap|bars|7,680|2027-03-31", "Buckets|pieces|100|2027-03-01"]
}

test "a truck passes over packs that don't fit, and fills up with later ones" {
  var catalog = delta()
  catalog.items[1] = Item {
    name: "Tents",
    unit: "tents",
    grams: 40_000,
    allowance: 1,
    per: :household,
  }

  catalog.packs[0] = Pack {
    name: "Tent bag",
    grams: 40_000,
    stock: 50,
    contents: Map.of_pairs([("Tents", 1)]),
  }

  trucks: List<Truck> = [truck("03-01", 250), truck("03-02", 250)]
  plan = Plan(catalog, Request { ..households_of_five(10, 60), trucks })
  written = text(plan)
  expect weights_due(plan) == ["2027-03-01|429.5 kg", "2027-03-31|23.6 kg"]
  expect rows_under("TRUCKS", written).map(row => row[3]) == ["247.2 kg", "205.9 kg"]
  expect rows_under("LOADS", written).map(row => row[..3].join("|"))
    == ["1|Tent bag|5", "1|Soap carton|8", "2|Tent bag|5", "2|Soap carton|1"]
  expect joined_rows("DELAYED", written) == ["Tents|tents|5|2027-03-01|2027-03-02"]
}

test "the sample's order for 180 households goes on two trucks" {
  trucks: List<Truck> = [truck("03-01", 2000), truck("03-04", 2500)]
  plan = Plan(Catalog.sample(), Request { ..households_of_five(180, 90), trucks })
  written = text(plan)
  expect written.contains("Weight   4,245.2 kg") and weights_due(plan)[0] == "2027-03-01|3,271.3 kg"
  expect rows_under("TRUCKS", written).map(row => row[3]) == ["1,997.5 kg", "2,247.7 kg"]
  expect rows_under("LOADS", written).filter(row => row[0] == "1").map(row => "{row[2]} {row[1]}")
    == [
      "10 Family kit",
      "172 Hygiene kit",
      "33 Shelter kit",
      "3 Tablet carton",
      "5 Blanket carton",
      "1 Mat carton",
      "2 Tarpaulin carton",
      "7 Jerrycan carton",
    ]
  expect joined_rows("DELAYED", written) == [
    "Blankets|pieces|470|2027-03-01|2027-03-04",
    "Sleeping mats|pieces|183|2027-03-01|2027-03-04",
    "Tarpaulins|sheets|94|2027-03-01|2027-03-04",
  ]
}

test "a million packs go on fifty trucks" {
  var catalog = delta()
  catalog.packs[0].stock = 1_000_000
  trucks = List.filled_by(50, at => truck(if at < 10 { "03-01" } else { "03-09" }, 72_000))
  written = text(Plan(catalog, Request { ..households_of_five(1_000_000, 30), trucks }))
  expect joined_rows("LOADS", written)
    == List.filled_by(50, at => "{at + 1}|Hygiene kit|20,000|72,000.0 kg")
  expect joined_rows("DELAYED", written) == [
    "Soap|bars|7,600,000|2027-03-01|2027-03-09",
    "Buckets|pieces|800,000|2027-03-01|2027-03-09",
  ]
}

test "trucks can arrive in any year, and are listed even if nothing is ordered" {
  request = hundred_households([
    Truck { arrives: date("9999-12-31"), kilograms: 1_000_000 },
    Truck { arrives: date("0001-01-01"), kilograms: 360 },
  ])
  expect joined_rows("DELAYED", text(Plan(delta(), request)))
    == ["Soap|bars|800|2027-03-31|9999-12-31"]

  empty = text(Plan(delta(), Request { ..request, groups: [] }))
  expect joined_rows("TRUCKS", empty)
    == ["1|0001-01-01|360 kg|0.0 kg", "2|9999-12-31|1,000,000 kg|0.0 kg"]
  expect empty.contains("LOADS\n  None.\n\nNO TRUCK YET\n  None.\n\nDELAYED\n  None.\n")
}
