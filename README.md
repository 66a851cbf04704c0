# Relief Supply Requisition

This is a form for a relief officer, which runs in a terminal of 80 by 24 or more. You enter the households to serve, the number of days, and the stock that you have or expect. It works out how much soap, how many buckets and so on are needed, and compares mixes of kits and loose cartons that would cover that. It then writes a requisition that shows how each need is met and what's still short.

## Making a requisition
Start with your agency's catalog, which holds its planning table and the packs in its warehouse. Save this one as `ours.json`.

```json
{
  "agency": "Delta Aid",
  "items": [
    { "name": "Soap", "unit": "bars", "grams": 225, "allowance": 2, "per": "person", "every_days": 30 },
    { "name": "Buckets", "unit": "pieces", "grams": 750, "allowance": 1, "per": "household" }
  ],
  "packs": [
    { "name": "Hygiene kit", "grams": 3600, "stock": 300, "contents": { "Soap": 12, "Buckets": 1 } },
    { "name": "Soap carton", "grams": 5900, "stock": 30, "contents": { "Soap": 24 } }
  ]
}
```

An item is given out on the first day, and again every `every_days` days if it has that field. Each of those occasions is called a *handout*. A pack with several items is a *kit*, and one with a single item is a *carton*. An item's `grams` is for one unit, and a pack's includes its packaging.

Build the form, and open a request in the folder `riverside`. It starts a new one if there's none there.

    stet build
    tmp/main riverside --catalog ours.json

Press Enter after each value that you type below.

1. Press `s` for the site and days. Type `Riverside` and `A. Okafor`. The next two fields are already filled in, so clear each with Ctrl-U before you type `2027-03-01` and `60`.
2. Press `a` to add 100 households of 5 people. Type `School`, `100` and `5`.
3. Press `2` for the Stock page, and `a` to add soap that's on hand. Type `Soap` and `400`, and press Enter again to leave the date blank.
4. Press `a` to add a delivery that's on its way. Type `Soap`, `300` and `2027-03-20`. That's in time for the second handout, on March 31.
5. Press `3` to compare the mixes, and leave "Lightest" selected.
6. Press `w` to write the requisition, and `q` to quit.

Each change was saved to `riverside/request.json` as you made it, and `riverside/requisition.txt` now begins like this.

```text
RELIEF SUPPLY REQUISITION
  Agency   Delta Aid
  Site     Riverside
  Officer  A. Okafor
  Period   2027-03-01 to 2027-04-29 (60 days)
  Serves   100 households, 500 people
  Mix      Lightest: 101 kits and 4 cartons
  Weight   387.2 kg

HOUSEHOLDS
  Group   Households  People each  People
  School         100            5     500

ORDER
  Pack         Kind    Order  In stock    Weight
  Hygiene kit  kit       101       300  363.6 kg
  Soap carton  carton      4        30   23.6 kg

HOW EACH NEED IS MET (need = on hand + incoming + ordered + short)
  Item     Unit     Need  On hand  Incoming  Ordered  Short
  Soap     bars    2,000      400       300    1,300      0
  Buckets  pieces    100        0         0      100      0
```

The rest lists any shortfall, with the day that the item is "Short from", and then the surplus, the supplies that arrive too late, and what the order holds.

## The four mixes
On page 3, Up and Down choose the mix to order. Each meets as much of the need as it can, and then goes by its aim.
- **Lightest** ships the least weight.
- **Least surplus** ships the least weight of goods beyond the need.
- **Kits first** leaves less to sort on site, by counting a carton's weight twice.
- **Cartons only** is the lightest order with no kits, even if that leaves items short.

## What else it does
**Keys.** `1` to `6`, or Left and Right, turn the pages. Page 4 shows the requisition, and page 5 the warehouse. Enter edits the selected row, `d` deletes it, and `u` undoes. Tab moves to the next table. If a table cuts a name, select that row, and it's shown whole at the foot of the page. `<` and `>` scroll a long row there, or a wide requisition.

**Deliveries.** On page 2, `r` marks the selected delivery as received in full, which moves what it covers from "Incoming" to "On hand". It still counts only from its own date. So if it comes early, correct the date first, or those goods may be ordered again.

**Trucks.** On page 6, `a` adds a truck, with the day that it arrives and the kilograms that it carries. Each pack is due on the first day that a handout draws on it, and those due soonest are loaded first. The requisition then lists each load, the packs with no truck, and the items that are delayed, "From" one day "Until" another.

**Catalogs.** Without `--catalog`, the form uses a [sample](src/sample_catalog.json) with made-up figures. Once you've named a catalog for a request, you have to name one each time. If the agency renames or drops an item that you have stock of, that row is marked, and `w` is refused until you edit or delete it.

**Changes from outside.** If the catalog changes while the form is open, `w` is refused until you reopen it. If request.json changes, the form leaves it alone and refuses `w`, and on quitting it prints your request and exits with 1. To keep yours, move the other file away before you quit.

## Limits
- To keep entries quick, the search for a mix stops after a fixed amount of work. The mix then says "(best found)", with no promise of how near the best it is. That can happen when kits link five items together, often does with ten, and nearly always with thirty. "Least surplus" stops sooner, as it often does with the sample. With dozens of such sets of items, an entry can take about a second.
- The search for one item's cartons always finishes for two sizes of up to 20,000 units, or three of up to 150. It usually does for ten sizes.
- Trucks are loaded by a simple rule, and another packing could leave less behind, or delay less.
- A change of an item's unit isn't marked. If the agency starts to count Soap in twin packs, your 400 bars count as 400 twin packs.
- One missing unit turns an item's spare supplies into "Too late". In the example, with 1,000 Soap on hand and 5,000 arriving on the second day, 4,000 are spare. With 999 on hand, those 4,000 are "Too late".
- A name with an invisible right-to-left mark, as a pasted Arabic name may have, is refused for having control characters.
- `r`, Enter and `d` do nothing while another table has the focus. Press Tab to get back.
- The form doesn't follow a folder that's renamed, and only notices a change to request.json at the next save, `w` or quit. If it's killed first, your entries aren't saved again or printed, and if its terminal is closed, nobody sees what it prints. A change that another program makes in the instant before a save is lost.

## What's proved and what's only tested
`stet prove` checks the proofs, and `stet test --scripts` runs the tests. The proofs stop at the figures, so the screen, its keys, the requisition's text, and reading the catalog and what you type are only tested.

- **Needs.** It's proved that the amount to request is the least that gives every handout in full, counting only the supplies that have arrived by its day. Every unit of a supply is counted once, and receiving a delivery doesn't change what's to request.
- **Mixes.** It's proved that every mix is of whole packs that are in stock, and has none that it could do without. Each need equals its cover plus its shortfall, and "Short from" is the day of the first handout that fails. An item is short only if the mix takes every pack that holds it, apart from the kits that "Cartons only" leaves out. "Lightest" never weighs more than "Least surplus" or "Kits first". That each mix is the best for its aim, and that unrelated items don't affect each other, is only tested.
- **Trucks.** It's proved that every pack is on one truck or listed as having none, and that no truck is overloaded or leaves a pack that it has room for. No handout waits before its item's "From" or "Short from" day, whichever is first. Due days, which packs a truck takes, the number of units delayed and "Until" are only tested.
- **Entries.** It's proved that entering, deleting or receiving a row changes no other, and that undo takes it back.
- **Catalogs.** It's proved that a request that remembers an agency isn't opened without `--catalog`. No requisition is written with stock of an unknown item, or unless the catalog's file still has the text that the form kept. That this is the text that it opened with is only tested.
- **Saving.** It's proved that the form only saves over a request.json that it has just found to hold something that it opened, saved or tried to save. Once the screen has closed without an error, your request is saved or printed. That each change is saved at once, and outlasts a kill, a power cut or a failing disk during a later save, is only tested.

Ranges, overflow, indexes and a few of the program's own assumptions are checked as it runs. If one of those checks fails, the form takes back that key and says so, or else the program stops. The proofs don't rule that out.
