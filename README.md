# Relief Supply Requisition

A full-screen form that turns household counts into needs for soap, blankets and other goods, compares mixes of kits and loose cartons by weight and surplus, and writes a requisition that shows how each need is met and what's still short, from which day. It also loads the order onto your trucks, and says what they delay.

    stet build
    tmp/main riverside

That opens the request in the folder `riverside`, or starts one there. Each change is saved to `riverside/request.json`, and `w` writes `riverside/requisition.txt`. The screen is laid out for 80 by 24 or more.

| Key | Page | What to do there |
|-|-|-|
| `1` | Households | `s` sets the site, the first day and the number of days. `a` adds a group of households of one size. |
| `2` | Stock | `a` adds stock that's on hand, or on its way with a date. `r` marks the selected delivery as received. |
| `3` | Mixes | Up and Down choose Lightest, Least surplus, Kits first or Cartons only. |
| `4` | Requisition | Read it, and press `w` to write it. |
| `5` | Warehouse | See what's in stock, and what each pack holds. |
| `6` | Trucks | See the weight that's due on each day. `a` adds a truck, and selecting one shows its packs. |

Enter edits a row, `d` deletes it, `u` undoes and `q` quits. Left and Right also turn the pages, and Tab moves to the next table, to scroll it.

After `u`, a line that begins "Undone:" says what it took back, until the next key. Undo never changes the choice of mix.

If a table cuts a name, Tab to that table and select the row, and the whole row is shown at the foot of the page. `<` and `>` scroll the requisition sideways, and also scroll a row that takes more than four lines at the foot. The screen names those keys when there's more to see.

## How good the mixes are
Given the kits that a mix takes, each item gets the best cartons for that mix's aim, however many items there are. Items that share kits only with each other are ordered just as they would be in a catalog of their own.

To keep entries quick, two searches stop after a fixed amount of work. The page of mixes and the requisition's Mix line then say "(best found)", and there's no promise of how near the best that order is.
- **The choice of kits,** for each set of items that kits link together. It can stop early with as few as five linked items, often does with ten, and nearly always with thirty. "Least surplus" stops sooner, as it often does with the sample's eight items, and with fewer in an order of thousands of packs. Each set has the same allowance of work as it would alone, so a catalog with dozens of hard sets can take about a second for an entry.
- **The choice of one item's cartons.** It always finishes for two sizes of up to 20,000 units, or three of up to 150. It usually does for ten sizes, but can stop with more, or with very large ones of nearly the same weight for each unit.

## Receiving a delivery
On the Stock page, `r` says that the selected delivery came as planned, and in full. Its row then says "on hand", and what it covers moves from "Incoming" to "On hand". `u` takes that back.

The delivery still counts from its own date, so the order doesn't change, and what came too late for a handout is still "Too late". Editing the row shows that date. Leave "Arrives" blank to keep it received, or type a date to put it on its way again.

If a delivery comes early, correct its date first, and then press `r`. Otherwise it doesn't count toward the handouts before the old date, and those goods are ordered again.

## Trucks
Give each truck the day that it arrives and the kilograms that it carries. A pack is due on the first day that a handout draws on it, with kits drawn on before cartons.

The packs are queued by due day, then the lighter first, then in the catalog's order. Each truck, by date, goes down the whole queue and takes every pack that still fits, by exact grams. This simple rule isn't always the best packing: another could leave less behind, or delay less.

With trucks, the Mixes page has "Items delayed", and the requisition has TRUCKS, LOADS, NO TRUCK YET and DELAYED. A unit is delayed if its truck arrives after its handout's day, or it has no truck. "From" is the first delayed unit's handout day, and "Until" is when the last one arrives.

Trucks change no need, order, shortfall or surplus. "Short from" takes the whole order to be there from the first day, so it says when the warehouse's goods run out, and DELAYED says what transport holds up.

## If the folder changes while the form is open
The form reads request.json again whenever it saves, writes or quits. If that holds anything but the bytes that this form last read or saved, it's left alone. The form says "Not saved: request.json was changed outside this form" and refuses `w`, and on quitting it prints your request and exits with 1. It doesn't merge the two. If the folder is there and request.json is missing, it's saved again, so to keep yours, move the other file away.

The form also reads requisition.txt again when you turn to page 4, and on quitting, to say whether it's out of date.

These limits remain.
- The form goes by the folder's name, and doesn't follow one that's renamed. It saves into a new folder of the old name if that has no request.json yet.
- A change that another program makes in the instant between the form's last look and its save is lost.
- A change to request.json is only noticed at the next save, `w` or quit. If the form is killed first, your entries aren't saved again or printed, and if its terminal has been closed, nobody sees what it prints.

## Your agency's catalog
The planning table and the warehouse's stock come from a catalog. The built-in one, [src/sample_catalog.json](src/sample_catalog.json), has made-up figures. For real use, write your own as `ours.json`, and name it each time:

    tmp/main hillside --catalog ours.json

```json
{
  "agency": "Delta Aid",
  "items": [
    { "name": "Soap", "unit": "bars", "grams": 225, "allowance": 2, "per": "person", "every_days": 30 },
    { "name": "Buckets", "unit": "pieces", "grams": 750, "allowance": 1, "per": "household" }
  ],
  "packs": [
    { "name": "Hygiene kit", "grams": 3600, "stock": 300, "contents": { "Soap": 12, "Buckets": 1 } },
    { "name": "Soap carton", "grams": 5900, "stock": 30, "contents": { "Soap": 24 } }
  ]
}
```

A request remembers the agency of the last catalog that it was opened with, even if you entered nothing. From then on it's refused without `--catalog`, with exit code 1, and its files stay as they are. Any valid catalog that you name is accepted. A request that has only used the sample, or was saved before requests had an agency, opens either way.

If the catalog's text changes while the form is open, or it can no longer be read, `w` is refused until you quit and reopen, or the text is put back. Entries are still saved. A catalog from a pipe is read only once, and never stops `w`.

If the agency renames or drops an item that you have stock of, the Stock page marks that row "not in the planning table", and it counts toward nothing. `w` is refused until you edit the row to a known item, or delete it.

An item without `every_days` is handed out once. An item's `grams` is for one unit, and a pack's includes its packaging. A pack with several items is a kit, and one with a single item is a carton.

## What's proved
A handout is what's given out of one item on one day: on the first day, and then every `every_days` days if the item has that. A supply is a row of the Stock page.

**Needs.** These hold for each item of the planning table, in every request that the form accepts.
- An item's need is its allowance for the period, rounded up to a whole unit, and each handout has the share for its own days.
- The amount to request is the least that covers every handout, given only the supplies that have arrived by that handout's day. With that amount, nobody is behind on their allowance on any day.
- A delivery after the period doesn't reduce the request, and nor does one of lasting goods after the first day. What's there by the first day reduces it unit for unit.
- "On hand" is as much of the need as the stock without a date and the received deliveries can cover. A received delivery still counts only from its own date.
- Every unit of a supply is counted once, as on hand, incoming, too late or spare.
- Receiving a delivery only moves units of its own item from "Incoming" to "On hand", and no more than it holds. What's to request, too late or spare stays the same.
- "Needed by" is the first day on which the supplies fall behind the handouts. No more is called too late than arrives after that day, and no supply is spare while its item is requested.
- Whatever the planning table holds, entries that are in range can be planned, unless they have too many people or a last day after the year 9999.
- No requisition is written while there's stock of an item that the planning table lacks, and no entry can add such stock.

**Mixes.**
- Every mix is of whole packs, never has more of one than the warehouse does, and weighs what its packs do.
- For every item in every mix, the need equals what's on hand, incoming and ordered, plus the shortfall. What's ordered and its surplus add up to exactly what the packs hold, and no item has both a shortfall and a surplus from the order.
- "Cartons only" has no kits. Apart from those kits, an item is short only if the mix takes every pack that holds it.
- An item has a "Short from" day exactly when it's short. It's the day of a handout. Given the stock on hand, the deliveries so far and all that the order's packs hold, every earlier handout can be given in full, and that one can't.
- No pack could be left out of a mix without making an item short, or shorter.
- Each of the four mixes is offered once, and the one in use is the one that the request names.
- "Lightest" never weighs more than "Least surplus" or "Kits first", even if its search stopped early. "Cartons only" weighs less only if it's short of an item that a kit in stock holds.

**Trucks.** These hold for every mix of a request that has trucks.
- Each truck that was entered has one load, and the loads are in order of date.
- For each kind of pack, the whole packs on the trucks and those listed as having none add up to the order. A load weighs what its packs do, and no more than its truck carries.
- No pack goes on a later truck, or on none, while an earlier truck is left with room for it.
- Before an item's "From" or "Short from" day, whichever is first, every handout can be given in full from the stock, deliveries and trucks that have arrived by then. If it has neither day, all of them can. The handout on its "From" day can't.

**Entries.**
- An entry or a deletion leaves every other row as it was, and undo takes it back. A refused entry leaves the request alone, and stays as it was typed.
- Receiving a delivery keeps its item, quantity, date and place, and changes no other row. Undo puts it back exactly as it was. An edit that leaves "Arrives" blank keeps it received, with its date.
- Without `--catalog`, the form only opens a request that remembers no agency. With it, the plan is from the catalog that was read, and the request has that catalog's agency.
- After an entry, a deletion, a receipt or an undo, the plan is still for the same agency, planning table and warehouse.

**Saving.**
- The text that's saved for a request never reads back as a different request. That the form reopens with it is only tested.
- The form only saves over a request.json that it has just found to hold something that it opened, saved or tried to save. That an earlier copy of its own is left alone too is only tested.
- Once the screen has closed without an error, the request is written to request.json or printed, unless it's the same as at the last save and the file is still the form's own.
- Just before a requisition is written, the catalog's file is read again, and has the text that the form kept. That it keeps the text that it opened with, unless that came from a pipe, is only tested.
- If writing the requisition fails, the form doesn't count it as written until it has read the file again.

These proofs stop at the figures. They don't cover putting those on the screen or in the requisition, or what each key does.

## What's only tested
- That each mix is the best for its aim. All four are compared with trying every order, in small warehouses, and so is the search for the lightest order where a pack holds anything from one unit to a million.
- That each item has its best cartons for the mix's kits, in drawn catalogs of up to 60 items, and that catalogs that are shuffled together are each ordered as they are alone. That the choice of cartons finishes for the sizes given above.
- The requisition's text. On drawn requests, its order, weights, "needed by" and "short from" dates and each item's rows are compared with a plain model, and so is the stock page's table. The figures on the page of mixes, such as the weight of the surplus, are compared with the requisition.
- Each pack's due day, which packs a truck takes, the order of trucks on one day, the number of units delayed, "Until", and that a shortfall isn't called a delay. On drawn requests, their tables are compared with a plain model that takes one pack and one unit at a time. That trucks change no need or mix is tried on the same requests.
- That receiving a delivery leaves the rest of the requisition as it was, including the order and the trucks' loads. This is tried on drawn requests.
- That the agency is saved as soon as the form opens, and that a refusal names it and changes no file. These are tried on drawn sittings.
- That stock of an unknown item is marked, that nothing then advises `w`, and that `w` works again once the row is mended. That nothing advises it with no households, either.
- That every name in a table can be read on its page, and that the requisition's rows stay in line on the screen. Both are tried on drawn names.
- The screen and its keys, the line that says what was undone, the warning that the requisition is out of date, reading what's typed, and reading the catalog.
- That each change is saved as it's made, that the form reopens with the saved request, and that a kill, a power cut or a failing disk during a save loses no earlier entry.
- That a request.json that's replaced, put back or removed loses nobody's entries, and that `w` is refused while it's somebody else's. This is tried on drawn sittings.

## What's checked at run time
Numbers are checked against their ranges as they come in. Overflow, indexes and a few of the program's own assumptions, such as that every ordered pack has a due day, are checked as it runs. If one of those checks fails, the form takes back that key and says so, or else the program stops. The proofs don't rule that out.
