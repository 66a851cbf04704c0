# Reviews

## 2027-01-08, at 4a8eb79
I found two bugs. Both lose entries without a warning, and both need the folder or its files to be changed while a form is open. I found no wrong figure.

The cases use the Delta Aid catalog in README.md, as `ours.json`.

### Bugs
**1. After a folder is renamed, its form saves over another request.**
- Input: Run `tmp/main riverside --catalog ours.json`, add a group "Old", and leave the form open. In a second terminal, run `mv riverside march`, start a new `riverside` with the same command, and add a group "New". In the first form, add a group "Late". Press `w` in the second form, and quit both.
- Right: `riverside` keeps "New". "Late" is saved in `march`, or the first form says that it isn't saved. NOTES.md says "What I've entered isn't lost" and "Only one form at a time can have a folder open".
- Seen: `riverside/request.json` has "Old" and "Late", and "New" is gone, though the requisition beside it is for "New". `march` has only "Old". Neither form warns, and both exit with 0. If "Late" is added before the new `riverside` exists, the first form does say "Not saved", but then overwrites the new request with no key pressed.

**2. A file that's replaced or removed while the form is open goes unnoticed.** Each input is a sitting of its own.

| Input | Seen |
|-|-|
| Replace request.json with a copy that has one more group, as a colleague or a synced folder might. Then choose another mix. | The form saves over it, and that group is gone. |
| Add a group "Mine", put an earlier copy of request.json back, and press `q`. | "Mine" is neither saved nor printed. |
| Remove request.json, and press `q`. | The whole request is neither saved nor printed. |
| Press `w`, and then remove requisition.txt or replace its text. | Page 4 still says "Written to requisition.txt.", and nothing is said on quitting. |

- Right: The form keeps the entries that would be lost, or says that the file has changed, by the same rule 7. NOTES.md also has it say when the folder's requisition is out of date. It gave no warning in any of these, and exited with 0.

### For the owner to decide
I tried the gaps that README.md and NOTES.md name. These could hurt, and no ticket has settled them.
- **A delivery that comes early is ordered again.** Take 100 households of 5, for 60 days from 2027-03-01, with 100 Buckets due on 03-02. If they come on 02-28 and you press `r`, the row says "on hand". But Buckets have On hand 0 and To request 100, and the requisition lists them under ARRIVING TOO LATE. The row no longer shows the date that causes this. Typing the real date mends it. This is the open question in NOTES.md.
- **`r` does nothing after Tab.** Press Tab on the Stock page, and add a delivery with `a`. `r` isn't listed and does nothing until the stock table has the focus again. Enter and `d` are the same, but README.md doesn't say so.
- **"(best found)" gets worse with more items.** With two sizes of carton for each item and no kits, "Lightest" was up to 3.9% heavier than the best with 30 items, and 8.2% with 50 (16 catalogs each, worst for 10 households). NOTES.md gives only the 5% for 30.
- **A pasted Arabic name can be refused.** With an invisible right-to-left mark (U+200F) in it, the form says "Group can't have control characters", and shows nothing to delete.

### What else I tried
- 3,000 drawn sittings, typed into the built program: adding, editing, receiving and deleting stock, adding trucks, and undoing. The saved stock, needs, shortfall dates, surplus, loads and delays all matched a model that I wrote, and each order was the best of all orders for its aim.
- 450 requests with the sample catalog, against an exact search. Each order was the best, or said "(best found)" and was within 0.05% of it.
- An empty or cut-off request.json, a second form through a link to the folder, and files that are links out of the folder. Each is refused. A catalog from a pipe, a hang-up and screens down to 1 by 1 work.
- Names in several scripts, pasted tabs and line ends, a renamed item that's been received, and Esc with another key.
- The most people and days. At 80 columns, figures in the billions crowd the item's name out of "What's left to request" and are cut, but the selected row is whole at the foot.
- Large catalogs, with 200 trucks. Opening and writing took up to 4 s with 1,000 packs, and 13 to 14 s with 2,000 or 3,000.
