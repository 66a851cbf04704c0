# Reviews

## 2027-01-08, at 4a8eb79
I found two bugs. Both lose entries without a warning, and both need the folder or its files to be changed while a form is open. I found no wrong figure.

The cases use the Delta Aid catalog in README.md, as `ours.json`.

### Bugs
**1. After a folder is renamed, its form saves over another request.**
- Input: Run `tmp/main riverside --catalog ours.json`, add a group "Old", and leave the form open. In a second terminal, run `mv riverside march`, start a new `riverside` with the same command, and add a group "New". In the first form, add a group "Late". Press `w` in the second form, and quit both.
- Right: `riverside` keeps "New". "Late" is saved in `march`, or the first form says that it isn't saved. NOTES.md says "What I've entered isn't lost" and "Only one form at a time can have a folder open".
- Seen: `riverside/request.json` has "Old" and "Late", and "New" is gone, though the requisition beside it is for "New". `march` has only "Old". Neither form warns, and both exit with 0. If "Late" is added before the new `riverside` exists, the first form does say "Not saved", but then overwrites the new request with no key pressed.

**2. A file that's replaced or removed while the form is open goes unnoticed.** Each input is a sitting of its own.

| Input | Seen |
|-|-|
| Replace request.json with a copy that has one more group, as a colleague or a synced folder might. Then choose another mix. | The form saves over it, and that group is gone. |
| Add a group "Mine", put an earlier copy of request.json back, and press `q`. | "Mine" is neither saved nor printed. |
| Remove request.json, and press `q`. | The whole request is neither saved nor printed. |
| Press `w`, and then remove requisition.txt or replace its text. | Page 4 still says "Written to requisition.txt.", and nothing is said on quitting. |

- Right: The form keeps the entries that would be lost, or says that the file has changed, by the same rule 7. NOTES.md also has it say when the folder's requisition is out of date. It gave no warning in any of these, and exited with 0.

### For the owner to decide
I tried the gaps that README.md and NOTES.md name. These could hurt, and no ticket has settled them.
- **A delivery that comes early is ordered again.** Take 100 households of 5, for 60 days from 2027-03-01, with 100 Buckets due on 03-02. If they come on 02-28 and you press `r`, the row says "on hand". But Buckets have On hand 0 and To request 100, and the requisition lists them under ARRIVING TOO LATE. The row no longer shows the date that causes this. Typing the real date mends it. This is the open question in NOTES.md.
- **`r` does nothing after Tab.** Press Tab on the Stock page, and add a delivery with `a`. `r` isn't listed and does nothing until the stock table has the focus again. Enter and `d` are the same, but README.md doesn't say so.
- **"(best found)" gets worse with more items.** With two sizes of carton for each item and no kits, "Lightest" was up to 3.9% heavier than the best with 30 items, and 8.2% with 50 (16 catalogs each, worst for 10 households). NOTES.md gives only the 5% for 30.
- **A pasted Arabic name can be refused.** With an invisible right-to-left mark (U+200F) in it, the form says "Group can't have control characters", and shows nothing to delete.

### What else I tried
- 3,000 drawn sittings, typed into the built program: adding, editing, receiving and deleting stock, adding trucks, and undoing. The saved stock, needs, shortfall dates, surplus, loads and delays all matched a model that I wrote, and each order was the best of all orders for its aim.
- 450 requests with the sample catalog, against an exact search. Each order was the best, or said "(best found)" and was within 0.05% of it.
- An empty or cut-off request.json, a second form through a link to the folder, and files that are links out of the folder. Each is refused. A catalog from a pipe, a hang-up and screens down to 1 by 1 work.
- Names in several scripts, pasted tabs and line ends, a renamed item that's been received, and Esc with another key.
- The most people and days. At 80 columns, figures in the billions crowd the item's name out of "What's left to request" and are cut, but the selected row is whole at the foot.
- Large catalogs, with 200 trucks. Opening and writing took up to 4 s with 1,000 packs, and 13 to 14 s with 2,000 or 3,000.

## 2027-01-08, at 86f73b6
A second review of the same code, which looks where the first didn't. I found one bug that can waste a lot of goods, and two small ones in the warnings. I didn't try the two above again.

The cases use the Delta Aid catalog in README.md, and 100 households of 5 for 60 days from 2027-03-01, unless they say otherwise.

### Bugs
**1. With plain cartons in two sizes, "Lightest" can be 27% to 45% heavier than the best.** The first review saw at most 8.2%, and left that to the owner.
- Input: A catalog has Items 1 to 30, each of 1,000 grams and allowed once per household. Each item in turn has a carton of 12 (12,500 grams) and one of 48 (48,500 grams), with 100 of each in stock. There are no kits. Enter 100 households.
- Right: Two cartons of 48 and one of 12 for each item, which is 3,285.0 kg with 240.0 kg of surplus. No item shares a pack, so an officer can work that out by hand. NOTES.md warns that with 30 items "(best found)" can be 5% heavier, which would be 3,449.3 kg.
- Seen: All four mixes, "Least surplus" too, weigh 4,185.0 kg with 1,140.0 kg of surplus. Items 1 to 5 get the right cartons, and the other 25, which are just the same, get three of 48. `w` writes that as "Lightest (best found)". If the warehouse has only 2 of each large carton, the form does order 3,285.0 kg, so more stock gives a worse order.

| Items | Households | "Lightest" | Best | Heavier by |
|-|-|-|-|-|
| 10 | 100 | 1,167.0 kg | 1,095.0 kg | 7% |
| 12 | 100 | 1,494.0 kg | 1,314.0 kg | 14% |
| 20 | 100 | 2,694.0 kg | 2,190.0 kg | 23% |
| 30 | 100 | 4,185.0 kg | 3,285.0 kg | 27% |
| 30 | 50 | 2,658.0 kg | 1,830.0 kg | 45% |

The items needn't be alike. I drew 80 catalogs of 20 or 30 items with mixed weights, whose large carton holds four or five of the small, as the sample's soap does. The median was about 1% heavier, but 12 were over 5%, and the worst was 24%.

**2. A refused `w` hides that the requisition is out of date.**
- Input: Enter 400 Soap on hand, press `w` and quit. Rename Soap to "Bath soap" in the catalog. Reopen, add 50 households and quit. Reopen, and press `w` and then `q`.
- Right: The form says that requisition.txt is out of date, as NOTES.md has it, and as it does if `w` isn't pressed.
- Seen: Page 4 and the message on quitting only say that it's not written, and why. Nothing in that sitting says that the folder still holds the requisition for 100 households. It's the same when `w` is refused for having no households.

**3. On quitting with no households, the form advises `w`, which it then refuses.**
- Input: Press `w`, delete the only group, and quit.
- Right: It asks for the households, as page 4 does. With stock of an unknown item, this message does say what to mend first.
- Seen: "requisition.txt is out of date. Open the form and press w." Doing so gives "Not written: add the households first."

### For the owner to decide
- **A catalog that's updated while the form is open is ignored.** Cut the stock of Hygiene kits from 300 to 20, and press `w`. The requisition orders 107, with nothing short and no warning. After reopening, it's out of date, and 1,040 Soap and 80 Buckets are short. README.md doesn't say that the catalog is read only once.
- **A change of unit changes what stock means.** Enter 400 Soap on hand, in bars. The agency then counts Soap in twin packs, 1 per person. The 400 bars now count as 400 twin packs, so 600 are requested where 800 are needed. The row isn't marked, as it would be after a change of name.
- **`u` can remove an entry unseen.** Add a group, go to Mixes, press Down by mistake, and press `u`, which that page offers. The mix stays, as NOTES.md says, but the group goes. Nothing says what was undone, and there's no redo.
- **One missing unit turns all that's spare into "Too late".** With 1,000 Soap on hand and 5,000 arriving on 03-02, 4,000 are spare. With 999 on hand, none is, and SURPLUS leaves them out, though 3,999 are beyond the whole need. This follows NOTES.md.

### What else I tried
- All four mixes for 144 drawn catalogs, with 4 to 30 items and two or three kits, against an exact search. Every order without "(best found)" was the best. With it, "Least surplus" once had 119.6 kg of surplus where 13.5 kg would do.
- Booking a truck for each day's "Weight due", on 100 drawn requests. Nothing was delayed or left without a truck.
- 32 sittings of 500 random keys, clicks, turns of the wheel and resizes, some with very long and wide names. None panicked, and each requisition that was written was up to date on reopening.
- Ctrl-Z during an entry, SIGTERM, SIGINT, SIGQUIT and SIGKILL, a paste outside an entry, and a save that fails for good or only for a while. Every accepted entry was saved or printed.
- Catalogs with a byte-order mark, CRLF or no items work. Those in UTF-16, cut short, given twice or with a repeated key are refused.
- Years from 0000 to 9999, leap days, twelve settings of TZ, odd ways to write a number, a request inside another's folder, 1,001 trucks, and the largest allowance, weights and stock together.
- A long sitting gets slower. Typing in a whole group took 0.05 s at the 250th, and 0.8 s at the 1,250th, by when the form had used 146 MB.
