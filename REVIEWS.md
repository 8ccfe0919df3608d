# Reviews

## 2027-01-08, a second review, at 1ec4c11

The code is the same as in the review below, whose four bugs are still open and aren't repeated here.

### Bugs, worst first

Each was seen in Chromium.

1. **A card that's clicked or tapped into an empty slot goes to the bottom of that stack.**
   - Input: on the sample as it opens, click KTWU 7061 on the quay. The page says "Choose a place for KTWU 7061." Click the empty slot "Tier 4" in stack 1.
   - Right answer: it lands in tier 4, for 11 extra lifts, as it does when it's dragged there.
   - What it did: it went into tier 1, beneath all three containers, with no preview and no notice. The plan is saved with 12 extra lifts, and Rotterdam's go from 4 to 7. Tapping the card's handle and then the slot does the same on a touch screen.
   - It also refuses good moves. Click KTWU 3382 and then "Tier 4" in stack 5, and the page says "Not moved. Stack 5 would have no power for ICEU 5067 leaving Hamburg." A drag to that slot is accepted.
2. **Once the page is scrolled, a held card is drawn in one tier and lands in another.**
   - Input: open the sample at 1366 by 650, and scroll down 150 pixels to see the gauges. Drag KTWU 3382 until the card covers tier 4 of stack 6, and let go.
   - Right answer: the card stays under the pointer and lands where it's drawn, as it does before the page is scrolled.
   - What it did: the card was drawn 150 pixels above the pointer, where it hid KTWU 6280, and it landed in tier 2. The outlined gap was in tier 2, so the board showed two places at once.
   - The card is out by as much as the page has scrolled. At 390 by 700, with the balance gauge in sight, that's three tiers above the finger. A card that's moved by the arrow keys is drawn too high as well.
3. **The Route dialog can save another order than the one that it shows.**
   - Input: on the sample, open *Route*, and add the port Antwerp, ANR. Click its handle and press the up arrow four times, so that the list reads Hamburg, Antwerp, Rotterdam. Click *Save*, without pressing Enter first.
   - Right answer: Antwerp is the second call, as the list showed, or else the dialog stays open.
   - What it did: it closed with no notice, and saved Antwerp as the last call, after Lisbon.

### For the owner to decide

- **A suggestion can put OVER on a sheet that had none, and doesn't say so.** README.md allows it, since suggestions judge balance by legs. With three ports and 15 t allowed, stack 1 has A (10 t, first port to second) under C (20 t, first to third). Stack 2 has B (15 t, first to second) and D (10 t, second to third). Swapping A and C "Saves 1 extra lift", and takes the second call to 20.0 t. The summary then warns of it, but the panel below says "the ship is in balance".
- **A printed sheet's later pages don't name their port or ship.** On A4, a call of more than about 36 lifts runs on to another page, which repeats the column headings and nothing else from the top of the sheet. A full bay of 8 by 6 with five ports printed five such pages.
- **A double click on *Sailed from Hamburg* closes Rotterdam too,** if its cargo is stowed. One on *Apply* also applies the next suggestion, which hadn't been read. Undo takes each back.
- **In a tall bay, a drop's preview can be off the screen.** With 8 tiers at 1366 by 650, it's above the window when the balance gauge is in sight.
- **A card that's let go well outside the bay still moves.** Dropping KTWU 1253 below the side panel puts it on the quay, and dropping it on Le Havre's tab puts it in stack 4. The extra lifts change, and there's no notice.
- **An import takes an empty "reefer" cell as dry,** so a file that's cut short at `ICEU 9001,20,HAM,LIS,` books a box that needs no power. A plan file that doesn't say is refused.

### What else was tried, and held

- About 4,800 random clicks, drags and keys across the screens and dialogs, with Play and Undo among them. Nothing stopped with an error. The count of extra lifts, and the bay on arrival and departure, always matched what a separate script worked out from the saved plan.
- Holding a card while changing port or screen, applying a suggestion or undoing, and while another tab closed a call or replaced the plan.
- Full bays of 10 by 8 with 8 ports and up to 560 containers, and an import of 3,000. No opening, search or stowing took over 3 seconds, and sheets of 160 lifts were whole.
- Printing to PDF, in dark mode too, where the sheets come out dark on white.
- 18 odd files for *Import CSV*, 12 odd plan files, and markup in numbers and names.

## 2027-01-08, at 91c188d

### Bugs, worst first

Each was seen in Chromium.

1. **A card that's picked up partway through a call, and put straight down, moves to another tier.**
   - Input: on the sample as it opens, press *Next lift* nine times, or let Play get to "Rotterdam, lift 9 of 20". Click KTWU 2291, and click it again or press Enter. Space twice does the same.
   - Right answer: no change, since the card wasn't moved. That's what happens to KTWU 1253 at the same point.
   - What it did: while the card is held, the board shows it in tier 2 of stack 2, and says "Adds 1 extra lift." Once it's put down it's in tier 4, above KTWU 2364 and 2409. The plan is saved with 10 extra lifts in place of 9. At lift 12, KTWU 4205 changes the plan too, with "No change in extra lifts."
2. **On a phone, a tap on the Edit pencil can remove the container.**
   - Input: at 390 by 800 with a touch screen, open *Cargo* on the sample, and tap the right-hand part of ICEU 3011's pencil, at x = 340. The pencil is drawn from 326 to 344.
   - Right answer: the Edit dialog opens, as it does at x = 335.
   - What it did: "Removed ICEU 3011. Undo brings it back." Remove covers 16 of Edit's 36 pixels, and asks nothing first. After a reload there's no Undo.
3. **What a corrected destination does depends on which container was dropped first, which nothing shows.**
   - Input: the route is Hamburg, Rotterdam, Le Havre, with no call closed. One stack takes 150 t in 5 tiers, with one powered. A is refrigerated, from Hamburg to Rotterdam. B is dry, from Rotterdam to Le Havre. Both are 10 t. Drop B in the stack, and then A, so that each is in tier 1. Change A's destination to Le Havre.
   - Right answer: A keeps its place, and B is loaded on top. That's what happens if A is dropped first, and the two bays look the same on every leg. README.md says that corrected later cargo keeps its place if its stack can still take it there.
   - What it did: "A went back to the quay. Stack 1 would have no power for A leaving Rotterdam." If A is dry, it stays, but B is loaded beneath it, which costs an extra lift with no notice. The dry case also happens under way, when both are later cargo.
   - A test in room.tests expects such a trip to the quay with no call closed, so the owner may prefer to change the rule.
4. **After opening the plan that's already open, the notice is wrong about Undo.**
   - Input: on the sample, update KTWU 1042 to 23 t, *Save to a file*, open that file, and press Undo.
   - Right answer: the page says "Opened the plan. Undo brings back the one that you had.", so KTWU 1042 should still weigh 23.0 t, or else the notice shouldn't say that.
   - What it did: Undo took back the weights, and it weighs 22.0 t. Redo mends it.

### For the owner to decide

- **A weights file can move a container to the quay,** though the ticket says that it keeps its place. `KTWU 1042,40` on the sample does so, since stack 1 would be overweight. The notice names it, but can go on to say "Back in balance", which is only because it has gone ashore.
- **One new weight for a shipped container has the whole file refused,** so the later cargo's weights aren't taken either. If the terminal's list covers cargo that's aboard, those lines have to be deleted by hand, or the calls reopened.
- **Another bay's line, or an ignored column, can have the file refused,** though the ticket says that they're skipped and ignored. `MSKU 9999,12"`, or an unquoted `9'6"` in a height column, gives "Line 2 can't be read as CSV." A "Müller" that isn't in UTF-8 gives "That isn't a UTF-8 text file." A line with a cell too many is refused if any cell is one of the plan's numbers, as in a remark. Nothing is changed in any of these.
- **A damaged line can pass as a good one.** A file that's cut short at `KTWU 1187,1` sets 1.0 t. `KTWU 1187;19` in a file of commas is skipped as another bay's. The notice only counts, so it doesn't show which containers still have their estimates.
- **Under way, the "no longer fitted" notice runs off the screen,** as "Stow or remove" did. With 70 containers at 1366 by 650, only numbers are in sight, and not what happened to them. An earlier ticket asked for every name.
- **A call of over 20 lifts can say OVER when another order wouldn't,** as README.md allows. On 40 bays of 6 by 6 with 15 t allowed, 149 calls went over, and one needn't have: 53 lifts, at 15.1 t.
- **A save that can't be read can't be recovered from the page,** as the owner has chosen. The page warns, shows the sample, and keeps the text under `plan.unread` after the next change.

### What else was tried, and held

- About 30 weights files, with each separator, decimal commas, repeated headings, a total line, line breaks in cells, invisible characters, extreme numbers, and the same file twice.
- A bay of 9 by 8 with 8 ports and 163 containers, through closing two calls, a weights file, stowing and a search. A separate script replayed all 2,402 printed lines. Tiers, stack weights, differences, warnings and the count of extra lifts were right, and the closed calls' sheets didn't change.
- A search on a bay of 10 by 8 with 186 containers, which went from 121 extra lifts to 2 in a few seconds.
- 3,000 small stacks, in none of which *Stow the rest for me* left ashore a container that a drop would take.
- Odd numbers in the dialogs, Ctrl+Z inside one, full storage, a plan file cut short, and loading the sample and undoing that.
