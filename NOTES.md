# Notes

## Rules that must always hold
1. I order only whole kits and cartons, and never more than the warehouse has.
2. A delivery counts toward the handouts on or after its date, and never toward an earlier one, even once it's received.
3. For every item, the need equals what's covered plus the stated shortfall. Surplus is listed separately, and never counts as cover.
4. Rounding never gives people less than the planning table allows them.
5. Nobody goes short of an item while the warehouse still has a pack that holds it, unless I chose to leave the kits out.
6. No pack is shipped that the order could do without.
7. Items that share no pack with an item, even by way of other items, don't make its order worse.
8. The order is chosen as if it's all there from the first day, so no need, order, shortfall or surplus depends on the trucks.
9. Every handout before an item's "Short from" day can be given in full from the supplies and the whole order, and that day's can't. Counting only the trucks that have arrived, every handout before both its "From" and "Short from" days can (all of them, if it has neither), and the one on its "From" day can't.
10. Every ordered pack is whole on exactly one truck, or listed as having none. No truck is overloaded, or left with room for a pack that goes on a later truck or on none.
11. Nobody's entries are lost. The form never saves over entries that it hasn't read, and on quitting mine are in the folder or printed.
12. Receiving a delivery changes no other row, none of its units is lost or counted twice, and undo puts it back exactly.
13. A request that remembers an agency is never planned from the sample's figures.
14. No requisition is written that silently ignores stock that I entered, or from a catalog that has since changed.

## Other rules
### Needs and stock
- The period includes its first day. A new request starts today, and lasts 30 days.
- A last handout that covers only part of an interval gets that share of the allowance, rounded up. Earlier handouts are served first.
- "On hand" is all that the stock without a date and the received deliveries can cover. "Incoming" is what the deliveries still on their way add to that.
- Supplies that cover no handout are "Too late" if the item still has to be requested, and otherwise they're surplus.
- A delivery can be marked as received whatever today's date is. Its row can then say "on hand" while some or all of it is "Too late".
- When a received row is edited, its date is shown, but "Arrives" is blank. Left blank, the row stays received on that date. With a date typed, it's on its way again.
- Stock belongs to the item with exactly its name, so even a change of case marks its row, which then counts toward nothing. Editing a marked row picks the item as any entry does, so "Soap" becomes "Bath soap" if nothing else matches.

### Mixes
- "Least surplus" won't ship a kilogram more to save less than a gram of surplus, so a much heavier mix can have slightly less.
- Of the orders found that suit an aim equally, a mix takes the lighter, and then the one with less surplus.
- Given a mix's kits, each item gets the best cartons for the aim, unless the search for that item's cartons stops early.
- Weights are shown rounded up to 0.1 kg, so the lines of an order or a load can add up to a little more than its total.

### Trucks
- A truck arrives on any date, even outside the period, and carries 1 to 1,000,000 whole kilograms. Trucks are numbered by date, with ties in the order first entered.
- To find when packs are due, they're lined up with kits before cartons, and otherwise in the catalog's order. What the stock and deliveries leave of each handout draws on the line from its front, earliest handout first.
- Packs are queued by due day, then the lighter first, then in the catalog's order. Each truck in turn goes down the whole queue and takes every pack that still fits, by exact grams.
- An item's units from the order serve its uncovered handouts as they arrive, earliest handout first. A unit is delayed if its truck arrives after its handout's day, or it has no truck. "From" is the first delayed unit's handout day, and "Until" is when the last one arrives. Surplus and shortfall are never delayed, and nor is anything in a request with no trucks.
- With trucks, "Items delayed" is a column on the Mixes page. If that would cut a name or a figure, it's a line below the mixes instead.

### Keys
- `w` gives the first reason that it has to refuse: a changed catalog, a request.json that was changed outside the form or can't be read, stock of an unknown item, or no households. While any but the first stands, no page lists `w`, and page 4 and the message on quitting give that reason instead of advising it.
- `w` replaces the folder's requisition. The form reads that again on turning to page 4 and on quitting. Even after a refused `w`, it says when that's out of date, or may be because a write failed or it can't be read.
- Undo goes back through this sitting's entries, deletions and receipts of deliveries, and leaves the choice of mix and the agency alone. An "Undone:" line says what it took back, until the next key. That gives a group with no name by its households, and a row that an edit renamed by both names.
- A key that comes within 50 ms of Esc is read as Alt with that key, and leaves an entry open.

### Saving
- Only one form at a time can have a folder open. If the folder is renamed, another form can open a new one under the old name. The first form saves into that one if it has no request.json yet.
- request.json counts as changed if it holds anything but the bytes that this form last read or saved. If it's missing, it's saved again.
- A save that fails is shown and tried again. If it still fails at the end, the request is printed, and the exit code is 1, even after Ctrl-C.
- A saved request that's damaged is refused and left as it is.

### Catalogs
- A request remembers the agency of the last catalog that it was opened with, even if nothing was entered, and any valid catalog is accepted. Without `--catalog`, it's then refused with exit code 1, and its files stay as they are.
- A catalog that can no longer be read counts as changed, and `w` works again once its text is put back. A catalog from a pipe is read only once, and never stops `w`.
- The agency keeps the catalog, which the form only reads. Writing a requisition reserves nothing, so two requisitions can each ask for the same packs.
- A catalog is refused if it repeats a name, has an unknown field, or has a pack that's empty, holds an unknown item or weighs less than its contents.
- To keep the arithmetic exact, a request has at most 100,000,000 people, 3,650 days and 1,000,000,000 units in a supply. A catalog has at most 10,000 units in an allowance, 1,000,000 of a pack, 1,000,000 units of an item in a pack, and 10 tonnes for a weight.
