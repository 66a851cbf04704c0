# Notes

## Open questions
- **When is a supply needed?** SPEC.md doesn't say. Goods that last, such as blankets, are needed on the first day. Goods that get used up, such as soap, are handed out on the first day and then at the planning table's interval. A delivery counts toward the handouts on or after the day that it arrives, and never toward an earlier one.
- **How long does the warehouse take?** The order is taken to arrive in time. The requisition gives the date by which each item is needed, for the warehouse to judge.
- **Is a kit worth sending for just one of its items?** Here it is: meeting the need comes before weight and surplus. The officer can choose "Cartons only", and accept the shortfall.
- **Who keeps the planning table and the warehouse's stock?** The agency does, in a catalog file that the form only reads. Writing a requisition reserves nothing, so two requisitions can each ask for the same packs.

## Rules that must always hold
1. I order only whole kits and cartons, and never more than the warehouse has.
2. Supplies that arrive after they're needed don't reduce my request, and those that arrive in time do.
3. For every item, the need equals what's covered plus the stated shortfall. Surplus is listed separately, and never counts as cover.
4. Nobody goes short of an item while the warehouse still has a pack that holds it, unless I chose to leave the kits out.
5. No pack is shipped that the order could do without.
6. Rounding never gives people less than the planning table allows them.
7. What I've entered isn't lost.
