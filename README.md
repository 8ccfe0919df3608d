# Container Stack Planner

A web page for stowing one bay of a container ship. It shows which containers have to be lifted off and put back at each port, and helps you get rid of those extra lifts. It has no server, and keeps its plan in the browser. It's written in Stet, whose pages are experimental, and has only been tried in Chromium.

    stet run --watch    # serves the page, with Node 22.15 or later
    stet test
    stet prove

## Using it

It opens on a sample voyage that's badly stowed.

- **Bay plan.** Choose a port, and see the bay on arrival or departure. Yellow cards are in the way there. Drag a card to another place or to the quay, or click it and then click its place or use the arrow keys. While you drag it or use the keys, the page says what it would save or cost, or why it can't go there.
- **Play** runs the voyage one lift at a time. J, K and L step back, pause and step on.
- **Suggested swaps** are the best single changes. *Search for a better plan* makes many at once, and *Stow the rest for me* finds places for what's on the quay.
- **Sailed from…** closes the first open call, so that only the rest of the voyage is replanned. **Reopen…** reopens the latest closed one.
- **Cargo** is where containers are added, corrected and imported from CSV, and where *Update weights* takes the terminal's weights from a file. **Route** and **Stacks** set up to 8 ports, and up to 10 stacks of 8 tiers. **Plan** saves, opens and clears a plan.
- **Crane sheets** prints the sequence of lifts for each call, with the balance after each.

The last 200 changes can be undone, until the page is reloaded or another tab changes the plan. A dialog can't be saved once another tab has changed what it shows.

## The rules

- A container keeps one stack for its whole trip, and two in a stack keep their order for as long as they're both aboard. Blockers go back into the same stack in the same order, so one can block again at a later port. The page doesn't plan restows into another stack.
- A container blocks at a port if it sails on, and one below it is discharged there **or is loaded there**. Lifting it off and putting it back is one rehandle, which the page calls an extra lift. That takes two lines on a crane sheet.
- A stack's powered positions are its lowest tiers, as many as you enter.
- Balance is the weight on the port side against the weight to starboard, without a middle stack. It isn't a stability calculation. Going over the allowed difference is a warning, and not a refusal.
- The allowed difference applies on every leg and after every lift, and exactly that difference is within it. Suggestions, the search and automatic stowing judge it by legs alone.
- The crane's usual order clears the bay from the top tier down and then fills it from the bottom up, each tier from the port side. It's kept if it stays within the allowed difference. Otherwise the crane goes between the stacks in an order that does, or else in one whose greatest difference is least. Each stack's own lifts keep their order, and a plan always gives the same order, on the sheet and in Play.
- That's exact for a call of up to 20 lifts. **A longer call may miss the best order,** since its search is cut short to keep dragging quick. It's never worse than the usual order.
- A sheet's line that's over says OVER. That sheet begins with a warning of its greatest difference and the first lift to reach it, and the summary names the call. How the ship arrives is the last leg's matter, so a call with no lifts has no warning.
- A drop's preview, on the quay too, and *Stow the rest for me* name each leg that goes out of balance, goes further out or comes back.
- A drop that would break a limit on any leg is refused. If a corrected container or a tighter limit would break one, what no longer fits goes back to the quay. Cargo on the quay is in no weight, count or sequence.
- Numbers that differ only in spaces, hyphens or capitals are one container. Any dash counts as a hyphen, and an invisible character as a space. Adding, importing or renumbering to another container's number is refused, and so is an import that has one container twice. A container may be given another spelling of its own number.
- A plan that was saved with such a pair opens with both, and the page warns of them until one is removed or renumbered. Either can be moved, corrected or respelled, though not to the other's exact spelling.
- Cargo stays with a call that's renamed, dragged, or removed and added again with its code. A route is refused if a call with cargo gets a new code while another call takes its old one.
- A cargo row's Edit and Remove buttons are whole, and clear of each other, at every width from 320 pixels up. A table that's too wide scrolls beneath them.
- Weights are in tenths of a tonne. A finer one in a CSV file, of up to 16 places, is rounded up. With more, the import is refused.
- Suggestions may miss a move, so a drop can sometimes save a lift that none offers.
- A save in the browser that can't be read is set aside. The next change moves it to a key that ends in `.unread`, which the page has no way to open.

### Moving cards and ports

- A card lands in the place that was chosen and that the board showed, whether by a drag, a click, a tap or the keys, or else it's refused with the reason.
- Any empty slot means the top of its stack, since no container floats. A click or a tap on a card in another stack puts the held one directly on top of it. On a card in its own stack, the held one takes that card's tier.
- Picking a card up and putting it down unmoved changes nothing, at any point in the voyage. Partway through a call, picking one up shows the arrival if the crane has yet to lift it off, and otherwise the departure, so it stays in its tier.
- However the page or the bay is scrolled, a dragged card stays under the pointer or finger, and one that's moved by the keys is at its outlined gap.
- A route is saved in the order that its dialog shows, or isn't saved. That includes a port that's still held, which stays where it's shown if the route is refused. Escape puts a held port back, and so does Tab or a click on anything outside the list but *Save*.

### Updating weights

- The file is CSV with the columns "container" and "tonnes", and any others are ignored. Column names, separators and weights are read as in an import.
- Each listed container takes the file's weight, in the bay or on the quay, and nothing else about it changes. A number matches however it's spelled. Both of a pair that was saved twice take the weight, and they count as two.
- A line for a container that isn't in the plan is skipped, whatever its weight says. An empty line isn't counted.
- The file is refused if it lacks either column or has one twice, or if a container of the plan has no usable weight, or two that differ after rounding. So it is if such a container's line has more or fewer cells than the first line, since `12,5` between commas would be read as 12. The reason names the first such column, line or pair of lines.
- **A container keeps its place, unless its stack would go over its weight limit** with all of the file's weights. Then, as with a correction by hand, it takes its weight and goes back to the quay, and the notice names it. Only one that got heavier goes. The lowest have first claim to stay, and none goes that could have stayed with the rest.
- **A file that would change a shipped container's weight is refused,** with the calls to reopen. One that gives it the weight that it has is accepted.
- The notice counts the weights that changed, those that were already right and the lines skipped, and names legs as a drop's preview does. It names up to ten containers, and counts any more.
- A refused file changes nothing, and one Undo takes back all of an accepted one. If no weight changes, there's nothing to undo.

### Once the ship has sailed

A container that was loaded at a closed call is *shipped*, and the rest is *later cargo*. With no call closed, none of this applies.

- Calls close in order, and the last stays open. One can't close while cargo from it waits on the quay, and the notice names the first ten and counts any more. Closed calls are kept in the browser and in a plan file, and an older plan has none.
- While a call stays closed, no edit changes the bay as it sailed, or its sheet's lifts, order and differences. The sheet does show each port's present name, and each container's present destination. Undo, opening a file, loading the sample and *Remove all the cargo*, which reopens every call, aren't edits.
- A shipped container can't be moved, swapped, put on the quay or removed. Later cargo may go beneath it, and then it blocks. Suggestions, the search, *Stow the rest for me* and *Put everything on the quay* move only later cargo.
- Nothing can be added, imported or corrected so that it loads at a closed call.
- A shipped container that's bound for an open call can be sent to any other open call. Any other correction, even a respelling, is refused with the calls to reopen, latest first.
- A closed call can be renamed or given a new code. It can't be moved or removed, and no call can go before it. One open call has to remain.
- The number of stacks and the allowed difference can't change. A stack's limits can, unless that would break one on a leg that leaves a closed call.
- If a new destination, route or limit leaves a stack unable to take all its cargo, later cargo goes back to the quay, and the page names each container. The lowest have first claim to stay, and none goes that could have stayed with the rest, in any order that doesn't change two that were already aboard together.
- When a new route or a shipped container's new destination first puts two containers aboard together, the one that's loaded first goes lower, unless a reefer needs its place or the rest of the stack stands in the way.
- When it's later cargo that's corrected, no other container goes to the quay for it.
- The page opens on arrival at the first open call, and goes there after opening a file or putting everything on the quay. Extra lifts at closed calls count as made, and the others as to come.

## What's proved

The claims are in site/src/rules. With no call closed, all the cargo is later cargo. Read these with [Where the proofs stop](#where-the-proofs-stop), which applies to them all.

| Rule | File |
|-|-|
| On every leg, and after each lift, no stack is over its weight limit or its height, and every refrigerated container that's aboard has power. A stack's layout is refused only if it would break one of those. | stack.stet, crane.stet, crane_sheet.stet |
| The limits stay as you entered them. No drop, swap, suggestion, stowing, search or edit of the cargo changes a stack's limits, the route or the allowed difference. | plan.stet, placing.stet, stowing.stet, progress.stet, manifest.stet, refit.stet, reweighing.stet |
| No container floats or is lifted from beneath another. Each lift takes the top container of a stack or sets one directly on top. A call's lifts turn the bay as it arrives into the bay as it sails, however the crane goes between the stacks. | crane.stet, crane_sheet.stet |
| Each blocking container is exactly one extra lift at that port, however many it covers, in the port's count and in the voyage's. The sheet has one "Lift off" and one "Put back" for it, and none for any other container. "Discharge" is only for cargo that's bound for the port, and "Load" only for cargo from it. | blocking.stet, plan.stet, crane.stet, crane_sheet.stet |
| A sheet has the same lifts as the usual order, and each stack's own lifts keep their order. It uses the usual order if that stays within the allowed difference, and never goes further out than the usual order would. Any other order is checked for this on every call, and dropped if it fails. | crane_sheet.stet |
| The balance after each lift is that of the containers then aboard. A sheet has a warning if any lift leaves it over the allowed difference, and not otherwise. The warning is for the first lift that's furthest over. The summary lists exactly the calls that have one. | crane_sheet.stet |
| A stowed container is marked for exactly the ports where it blocks, and those where it's buried. One on the quay has no marks. | marks.stet |
| No number is in two places with the same spelling. Moving, swapping, stowing and searching never lose, add or alter a container. Stowing automatically leaves what's already stowed in its stack and its order. | plan.stet, placing.stet, stowing.stet, progress.stet |
| A move or a swap makes only that change. A container that's put in a slot lands there, and the others keep their stacks, and their order on every leg. Later cargo is refused a move, a swap or a slot only if it would break a limit. | plan.stet, placing.stet, parting.stet |
| Each side's weight is that of the containers aboard in its half of the bay. A leg is listed as out of balance if the sides differ by more than is allowed, and not otherwise. | balance.stet, summary.stet |
| A suggestion makes the swap or move that it names, and nothing more. One within a stack names two containers that are aboard together. It saves exactly the lifts that it says, or else improves the balance. | advice.stet, progress.stet |
| No suggestion or search raises the voyage's count of extra lifts, puts cargo on the quay, or takes a leg further past the allowed difference. Every proposal is checked for this, and dropped if it fails. A swap or move of later cargo that saves a lift and keeps these rules always passes the check. | advice.stet, reshuffle.stet, progress.stet |
| Of the suggestions that were found, the first that's offered saves the most. No two that are offered move the same container. | advice.stet, progress.stet |
| A plan is accepted, unchanged, if it meets all of these, and refused otherwise. It has 1 to 10 stacks that keep their limits, and an open call. No container's number or port's code is there twice with the same spelling. No cargo is bound beyond the last port, or waits on the quay at a closed call. What's saved of a plan is enough to open that same plan. | plan.stet, plan_file.stet |
| Adding, correcting or removing a container loses and alters no other. Corrected later cargo keeps its place if its stack can still take it there. That's proved only for the stack's hidden order, described below. | manifest.stet |
| Adding, importing or correcting never books a container again, under any spelling. Once its details have been read, later cargo is refused only for a number that's taken, a port that's off the route or a loading port that's closed. Which spellings are one number is only tested. | manifest.stet |
| Updating weights adds and loses no container, and changes no number, port or need for power. Each listed container takes its weight, and the rest keep theirs. If no weight changes, the plan is the same. The counts of those changed and already right are exact. | reweighing.stet |
| Once a file's weights have been read, they're refused if one would change a shipped container's, and not otherwise. Reading the file, and matching its numbers to the plan's, is only tested. | reweighing.stet |
| A stack that can take all its new weights keeps its containers and their order. One that can't keeps every container that didn't get heavier. What was on the quay stays there. | reweighing.stet |
| Editing the stacks sets the limits that were given, loses no container, and leaves alone each stack that still fits. | refit.stet |
| Editing the route keeps the limits, and keeps every container between the same two calls. A call that has cargo doesn't lose its code to another. That later cargo keeps its place in the bay is only tested. | refit.stet |
| A call can close if it isn't the last and none of its cargo is on the quay, and not otherwise. Closing and reopening change nothing else. The extra lifts that count as made are those at the closed calls. | sailing.stet, plan.stet |
| No drop, swap, suggestion, stowing, search or edit of the cargo, route or stacks changes the bay as it left a closed call. Each stack has the same containers in the same order, with the same weights and need for power, and the same difference is allowed. The closed calls stay first, in their order. That their sheets then stay the same is only tested. | history.stet, plan.stet, placing.stet, stowing.stet, progress.stet, manifest.stet, refit.stet, reweighing.stet |
| A shipped container is never on the quay. Moving, swapping or removing one is refused, and no suggestion moves one. *Put everything on the quay* takes all the later cargo and nothing else, and *Remove all the cargo* leaves no call closed. | plan.stet, placing.stet, advice.stet, manifest.stet |
| A shipped container's destination can always be changed from one open call to another, and any other change to it is refused. No container is lost by that, and no other is altered. | refit.stet, room.stet |
| Under way, an edit of the stacks is accepted if it keeps their number and the allowed difference, and the bay was within the new limits as it left each closed call. Otherwise it's refused. | refit.stet |

### Where the proofs stop

- **The page itself isn't proved.** The proofs cover the rules, and not the code that hands them what you typed or dragged, or that shows their answers (site/src/state, site/src/views and wording.stet). So it isn't proved that the slot a card lands in is the one that you meant.
- **Each stack has a hidden order.** It ranks even containers that are never aboard together, and can depend on which was stowed first. What's proved of refusals, savings and keeping a place takes that order as fixed. So two bays that look the same can behave differently: if a correction or a new route brings two containers together, one may go to the quay, or cost an extra lift, where the other order would have been fine. REVIEWS.md has an example.
- **It isn't proved that a search ends, or that nothing stops with an error.** A rule that's asked about a container or a slot that isn't there may stop, which leaves the plan as it was.

## What's checked as it runs

A plan from a file or from the browser's storage goes through the checks above, and is refused if it fails one or lacks a field. The exception is the number of closed calls, which is left out when there are none. The ranges of weights, limits and codes are checked as they're typed or read.

## What's only tested

- All that the page draws and prints, including a card's marks, a sheet's figures, heavy side and OVER, what's said of a change's balance, a suggestion's words and the reason for a refusal, and its controls and undo.
- Turning the place where a card is dropped into a slot. Clicks, taps and drags are tried on the empty slots of a small bay, and every card of a small call is picked up and put down at each of its lifts.
- That a held card is drawn at the pointer or its gap once the page is scrolled, that a route is saved in the order that's drawn, and that no control covers another, at eight widths from 320 pixels.
- That a drop is accepted if any order that looks the same would take it, and has the fewest lifts of them. On small stacks, it's compared with a trial of every such order.
- That the usual order goes a tier at a time, and that the search finds the best order. It's compared with a trial of every order on small bays, on calls of 20 lifts, and wherever a call goes over on twelve well-filled bays of 8 stacks by 6 tiers.
- Which spellings are one number, and finding the pairs in a saved plan.
- Writing and reading JSON and CSV, and the browser's storage. For a weights file, that includes which lines are skipped or have it refused, that a refused file changes nothing, and that one Undo takes back an accepted one.
- Which of the heavier containers leave a stack that can't take its new weights, that none goes which could have stayed, and that the rest keep their order.
- That a search's result is dropped if the plan changes while it runs, here or in another tab, that suggestions for an older plan aren't offered, and that a dialog doesn't undo another tab's edit.
- That a new route is accepted unless it strands a container, repeats a code, hands one over, disturbs a closed call or leaves none open, and just which containers a new route, a new destination or a tighter limit sends to the quay. Under way, that none goes which could have stayed, and that the rest keep their order, is compared with a trial of every order on small stacks.
- That a closed call's sheet keeps its lifts, order and differences, over generated series of edits, and which calls a refused correction says to reopen.
- Which stack comes nearest its limit, and which containers are waiting to go back aboard during a call.
- That anything is suggested, improved or stowed at all. On small bays, the first suggestion is compared with a trial of every swap and move, and what's left on the quay is tried in every place. Suggestions only try the places in a stack's stored order. The longer search may miss the best plan, and stowing automatically may leave on the quay a container that a different layout would take.

## The code

site/src/rules has plain values and functions, site/src/state has the vars and actions, and site/src/views has the markup, with a style sheet beside each file that needs one.

The page uses Stet's look, sortable, data_table, undo, uploads, icons, dialog, toasts, tabs, menus, tooltips and shortcuts. A stack fills from the bottom, and sortable's lists from the top, so bay.css and dragging.stet make up for that, and rely on its class names and on how it takes a click. The Stacks dialog is a plain grid of fields and not a data_table, since it's a form that's saved as a whole, with nothing to sort, search or select.
