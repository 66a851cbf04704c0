# Relief Supply Requisition

A full-screen form that turns household counts into needs for soap, blankets and other goods, compares mixes of kits and loose cartons by weight and surplus, and writes a requisition that shows how each need is met and what's still short.

    stet build
    tmp/main riverside

That opens the request in the folder `riverside`, or starts one there. Each change is saved to `riverside/request.json`, and `w` writes `riverside/requisition.txt`. The screen is laid out for 80 by 24 or more.

| Key | Page | What to do there |
|-|-|-|
| `1` | Households | `s` sets the site, the first day and the number of days. `a` adds a group of households of one size. |
| `2` | Stock | `a` adds stock that's on hand, or on its way with a date. |
| `3` | Mixes | Up and Down choose Lightest, Least surplus, Kits first or Cartons only. |
| `4` | Requisition | Read it, and press `w` to write it. |
| `5` | Warehouse | See what's in stock, and what each pack holds. |

Enter edits a row, `d` deletes it, `u` undoes and `q` quits. Left and Right also turn the pages, and Tab moves to the next table, to scroll it.

## Your agency's catalog
The planning table and the warehouse's stock come from a catalog. The built-in one, [src/sample_catalog.json](src/sample_catalog.json), has made-up figures. For real use, write your own as `ours.json`, and name it each time:

    tmp/main hillside --catalog ours.json

```json
{
  "agency": "Delta Aid",
  "items": [
    { "name": "Soap", "unit": "bars", "grams": 225, "allowance": 2, "per": "person", "every_days": 30 },
    { "name": "Buckets", "unit": "pieces", "grams": 750, "allowance": 1, "per": "household" }
  ],
  "packs": [
    { "name": "Hygiene kit", "grams": 3600, "stock": 300, "contents": { "Soap": 12, "Buckets": 1 } },
    { "name": "Soap carton", "grams": 5900, "stock": 30, "contents": { "Soap": 24 } }
  ]
}
```

An item without `every_days` is handed out once. An item's `grams` is for one unit, and a pack's includes its packaging. A pack with several items is a kit, and one with a single item is a carton.

## What's proved
- Every mix is of whole packs, and never has more of one than the warehouse does.
- For every item in every mix, the need equals what's on hand, incoming and ordered, plus the shortfall. What's ordered and its surplus add up to exactly what the packs hold, and no item has both a shortfall and a surplus from the order.
- The amount to request is the least that covers every handout, given only the supplies that have arrived by that handout's day. So late supplies don't reduce it, and timely ones do.
- An item is short only if the mix takes every pack that holds it, apart from the kits in "Cartons only".
- No pack could be left out of a mix without making an item short, or shorter.
- An item's handouts add up to its allowance for the period, rounded up to a whole unit.

## What's only tested
- That each mix is the best for its aim. The search is compared with trying every order, in small warehouses. It stops after a fixed amount of work, and the screen then says "best found".
- Passing the request's headcounts, dates and supplies to the proved rules, and picking the chosen mix.
- The weights, the "needed by" dates, and which supplies are shown as on hand, incoming, spare or too late.
- The requisition's text, the screen, reading the catalog, and saving and loading.

Numbers are checked against their ranges as they come in. Overflow and indexes are checked at run time.
