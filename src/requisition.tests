import random
import ./catalog { Catalog }
import ./fixtures { riverside }
import ./mixes { Aim }
import ./request { Group, Request, Supply }

test "a whole requisition" {
  expected = """
    RELIEF SUPPLY REQUISITION
      Agency   Sample agency (made-up figures)
      Site     Riverside
      Officer  A. Okafor
      Period   2027-02-01 to 2027-03-17 (45 days)
      Serves   200 households, 1,040 people
      Mix      Lightest: 257 kits and 24 cartons
      Weight   3,375.3 kg

    HOUSEHOLDS
      Group      Households  People each  People
      School            120            4     480
      East bank          80            7     560

    ORDER
      Pack                Kind    Order  In stock      Weight
      Family kit          kit        23       150    338.1 kg
      Hygiene kit         kit       158       300    647.8 kg
      Shelter kit         kit        76        80  2,082.4 kg
      Soap carton, small  carton      2        30     11.8 kg
      Tablet carton       carton      4        12     11.6 kg
      Pad carton          carton      6        25     38.4 kg
      Blanket carton      carton      4        50     76.8 kg
      Mat carton          carton      2        16     42.0 kg
      Tarpaulin carton    carton      5        24    110.0 kg
      Bucket carton       carton      1        10     16.4 kg

    HOW EACH NEED IS MET (need = on hand + incoming + ordered + short)
      Item           Unit      Need  On hand  Incoming  Ordered  Short
      Soap           bars     3,120        0     1,040    2,080      0
      Water tablets  strips   1,800        0         0    1,800      0
      Sanitary pads  packets    900        0         0      900      0
      Blankets       pieces   1,040      140         0      900      0
      Sleeping mats  pieces     400        0         0      400      0
      Tarpaulins     sheets     200        0         0      200      0
      Jerrycans      cans       400      400         0        0      0
      Buckets        pieces     200        0         0      200      0

    STILL SHORT
      None.

    SURPLUS (beyond the need, and not counted above)
      Item           Unit     From this order  On hand or incoming
      Soap           bars                   2                    0
      Water tablets  strips               200                    0
      Sanitary pads  packets               20                    0
      Jerrycans      cans                  46                   50
      Buckets        pieces                 1                    0

    ARRIVING TOO LATE (not counted above)
      Item      Unit    Too late
      Soap      bars         460
      Blankets  pieces       300

    WHAT THE ORDER HOLDS (with its surplus)
      Item           Needed by   Comes in            Packs x each  Units
      Soap           2027-02-01  Family kit                23 x 6    138
                                 Hygiene kit             158 x 12  1,896
                                 Soap carton, small        2 x 24     48
      Water tablets  2027-02-01  Tablet carton            4 x 500  2,000
      Sanitary pads  2027-02-01  Hygiene kit              158 x 4    632
                                 Pad carton                6 x 48    288
      Blankets       2027-02-01  Family kit                23 x 4     92
                                 Shelter kit              76 x 10    760
                                 Blanket carton            4 x 12     48
      Sleeping mats  2027-02-01  Family kit                23 x 2     46
                                 Shelter kit               76 x 4    304
                                 Mat carton                2 x 25     50
      Tarpaulins     2027-02-01  Family kit                23 x 1     23
                                 Shelter kit               76 x 2    152
                                 Tarpaulin carton           5 x 5     25
      Jerrycans      not needed  Family kit                23 x 2     46
      Buckets        2027-02-01  Family kit                23 x 1     23
                                 Hygiene kit              158 x 1    158
                                 Bucket carton             1 x 20     20
    """
  expect text(Plan(Catalog.sample(), riverside())) == expected + "\n"
}

// Returns the cells of each row in a section, as a reader sees them.
fn rows_under(title: Str, written: Str) -> List<List<Text>> {
  found = written.split_text("\n\n").first_where(block => block.starts_with(title))
    else panic("no {title}")
  found.lines()[2..].map(
    line => line.split_text("  ").filter(cell => not cell.is_blank()).map(cell => "{cell.trim()}")
  )
}

fn figure(cell: Str) -> Int {
  cell.replace(",", "").to_int() else panic("{cell} isn't whole")
}

test "a shortfall comes with its reason" {
  var catalog = Catalog.sample()
  catalog.packs.retain(pack => not pack.contents.has("Water tablets"))
  written = text(Plan(catalog, Request { ..riverside(), mix: :cartons_only }))
  expect rows_under("STILL SHORT", written).map(row => row.join("|")) == [
    "Water tablets|strips|1,800|The warehouse has no more.",
    "Blankets|pieces|300|The warehouse has more only in kits.",
    "Tarpaulins|sheets|80|The warehouse has more only in kits.",
  ]
}

fn random_plan(seed: u64) -> Plan {
  var rng = random.new(seed), catalog = Catalog.sample(), request = riverside()
  for edit pack in catalog.packs { pack.stock = rng.below(8) }
  request.days = 1 + rng.below(100)
  request.mix = Aim.all[rng.below(Aim.all.size)]
  request.groups = [
    Group { name: "", households: 1 + rng.below(60), people_each: 1 + rng.below(9) },
  ]
  request.supplies = List.filled_by(rng.below(12), _ => Supply {
    item: catalog.items[rng.below(catalog.items.size)].name,
    units: 1 + rng.below(200),
    arrives: if rng.below(3) == 0 { none } else { request.first_day.plus_days(rng.below(60) - 10) },
  })

  Plan(catalog, request)
}

test "the figures that are written add up, and stay within the warehouse's stock" (seed: u64) {
  plan = random_plan(seed)
  written = text(plan)

  var arriving = Map<Text, Int>()
  for supply in plan.request.supplies { arriving.get_or_insert(supply.item, 0) += supply.units }
  for row in rows_under("ORDER", written) {
    pack =
      plan.catalog.packs.first_where(listed => listed.name == row[0]) else panic("no such pack")
    expect 1 <= figure(row[2]) <= pack.stock
    for item, units in pack.contents { arriving.get_or_insert(item, 0) += units * figure(row[2]) }
  }

  // Every unit that reaches the site is written once: as cover, as surplus or as too late.
  var shortfalls = List<(Text, Text)>()
  for row in rows_under("HOW EACH", written) {
    covered = row[3..6].sum(cell => figure(cell))
    expect figure(row[2]) == covered + figure(row[6])
    arriving.get_or_insert(row[0], 0) -= covered
    if row[6] != "0" { shortfalls.push((row[0], row[6])) }
  }

  for row in rows_under("SURPLUS", written) + rows_under("ARRIVING TOO LATE", written) {
    arriving[row[0]] -= row[2..].sum(cell => figure(cell))
  }

  expect arriving.values().all(units => units == 0)
  expect rows_under("STILL SHORT", written).map(row => (row[0], row[2])) == shortfalls
}
