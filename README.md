# Container Stack Planner

This web page helps you decide where each container goes in one bay of a ship. A container that stands on cargo for an earlier port has to be lifted off there and put back, which costs an *extra lift*. The page shows every extra lift of the voyage, helps you get rid of them, and prints the crane's sequence for each port. It also keeps each stack within its limits, and warns when one side of the bay is too heavy.

## Starting it

You need Stet, and Node 22.15 or later. Run this in the project's folder, and open the address that it prints.

    stet run --watch

The page opens on a sample voyage that's badly stowed. It has no server, and keeps your plan in the browser.

## From a cargo list to printed sheets

1. **Describe the voyage.** Choose *Plan*, and then *Remove all the cargo*. Enter your ports under *Route*, and each stack's weight limit, height and power under *Stacks*.
2. **List the cargo.** Under *Cargo*, import a CSV file or add containers by hand. They wait on the quay.
3. **Stow it.** Under *Bay plan*, choose a port, and drag its cards from the quay into the stacks. You can also click a card, and then click its place or use the arrow keys. While you drag or use the keys, the page says what the move would save or cost, or why it's refused. *Stow the rest for me* finds places for what's left.
4. **Save lifts.** A yellow card is in the way at the port that's shown. *Suggested swaps* offers up to three single changes, and the first is the best that was found. *Search for a better plan* makes many changes at once.
5. **Print.** *Crane sheets* lists the lifts at each port, with the balance after each, and *Print* prints them.

*Play* runs the voyage one lift at a time, and J, K and L step back, play or pause, and step on. *Plan* saves the plan to a file, or opens one. When the terminal sends its weights, *Update weights* takes them from a file.

When the ship leaves a port, press *Sailed from…* to *close* that call. What was loaded there is then *shipped*, and only the rest, the *later cargo*, is replanned. *Reopen…* reopens the latest closed call.

### An example

This uses the sample's route and stacks. Save these lines as cargo.csv.

    container,tonnes,from,to,reefer
    DEMO 1,18,HAM,RTM,no
    DEMO 2,24,HAM,LIS,no
    DEMO 3,21.5,HAM,LIS,yes
    DEMO 4,12,RTM,LIS,no

1. Choose *Plan*, *Remove all the cargo* and *Remove*.
2. Under *Cargo*, press *Import CSV* and choose the file. The page says "Added 4 containers to the quay."
3. Under *Bay plan*, drag DEMO 1 into stack 6, and then drag DEMO 2 on top of it. Before you let go, the page says "Adds 1 extra lift. Out of balance leaving Hamburg." DEMO 2 would be in the way at Rotterdam, where DEMO 1 comes off.
4. Press *Stow the rest for me*. The page says "Stowed 2 containers. No change in extra lifts. Back in balance leaving Hamburg."
5. The page suggests swapping DEMO 1 and DEMO 2, which "Saves 1 extra lift". Press *Apply*, and the voyage has 0 extra lifts.
6. Open *Crane sheets*. Hamburg's sheet has these lines, and ends "On sailing: 20.5 t heavy to starboard, within the 30.0 t allowed."

| Lift | Move | Container | Stack | Tier | Tonnes | For | Difference after | Note |
|-|-|-|-|-|-|-|-|-|
| 1 | Load | DEMO 3 | 2 | 1 | 21.5 | LIS | 21.5 t to port | Plug in |
| 2 | Load | DEMO 2 | 6 | 1 | 24.0 | LIS | 2.5 t to starboard | |
| 3 | Load | DEMO 1 | 6 | 2 | 18.0 | RTM | 20.5 t to starboard | |

## What's proved

These rules must always hold, and `stet prove` proves them for every plan. The files are in site/src/rules.

| Rule | Files |
|-|-|
| On every leg and after each lift, no stack is over its weight limit or its height, and every refrigerated container aboard has power. | stack, crane, crane_sheet |
| No container floats or is lifted from beneath another. A call's lifts turn the bay as it arrives into the bay as it sails, and only discharge cargo that's bound there or load cargo from there. | crane, crane_sheet |
| Each blocking container is exactly one extra lift at that port, however many it covers. The sheet has one "Lift off" and one "Put back" for it, and none for any other. The marks say just where each container blocks or is buried. | blocking, plan, crane, crane_sheet, marks |
| Each side's weight is that of the containers then aboard in its half of the bay. A leg is listed as out of balance just when the sides differ by more than is allowed, and a sheet has a warning just when they do after one of its lifts. | balance, summary, crane_sheet |
| A sheet uses the crane's usual order if that stays within the allowed difference, and never goes further out than it would. Any other order is checked for this on every call, and dropped if it fails. | crane_sheet |
| No move, suggestion, stowing, search or edit of the cargo changes a stack's limits, the route or the allowed difference. None loses, adds or alters a container, other than those that it's asked to. | plan, placing, stowing, progress, manifest, correcting, reweighing |
| A move or a swap makes only that change, and a container that's put in a slot lands there. With later cargo, these are refused only if they would break a limit. Stowing automatically leaves what's already stowed in its stack and its order. | plan, placing, parting, stowing |
| A suggestion makes just the change that it names, and one within a stack names two containers that are aboard together. It saves exactly the lifts that it says, or else improves the balance. The first saves the most of those that were found, and no two move the same container. | advice, progress |
| No suggestion or search adds to the voyage's extra lifts, puts cargo on the quay, or takes a leg further past the allowed difference. Every proposal is checked for this, and dropped if it fails. A swap or move of later cargo that saves a lift and keeps these rules always passes. | advice, reshuffle, progress |
| Adding, importing or correcting never books a container again, under any spelling. Later cargo whose details have been read is refused only for a number that's taken, a port that's off the route or a loading port that's closed. When corrected, it keeps its place if its stack can still take it there. | manifest, correcting |
| Once a file's weights have been read, they're refused just when one would change a shipped container's. Otherwise each listed container takes its weight, and only one that got heavier can lose its place. A stack that can take its new weights keeps its order. The counts of those changed and already right are exact. | reweighing |
| Editing the stacks sets the limits that were given, loses no container, and leaves alone each stack that still fits. Under way, it's refused just when it changes the number of stacks or the allowed difference, or when the bay would have broken a new limit on leaving a closed call. | rerating |
| Editing the route keeps the limits, and keeps every container between the same two calls. A call that has cargo doesn't lose its code to another. | rerouting |
| A call can close just when it isn't the last and none of its cargo is on the quay. Closing and reopening change nothing else. | sailing |
| While a call is closed, no move, suggestion, stowing, search or edit changes the bay as it left that call, or the order of the closed calls. A shipped container is never on the quay, and can't be moved or removed. Its destination can always change from one open call to another, and any other correction is refused. | history, and each file above that changes a plan |
| What's saved of a plan is enough to open that same plan. Once it has been read, a plan is refused just when it has no stacks or over 10, breaks a limit, has no open call, repeats a number or a port's code exactly, sends cargo beyond the last port, or has cargo waiting at a closed call. | plan, plan_file |

What's proved of refusals, savings and keeping a place takes each stack's [hidden order](#limits) as fixed. It isn't proved that a search ends, or that nothing stops with an error. A rule that's asked about a container or a slot that isn't there may stop, which leaves the plan as it was.

## What's only tested

`stet test` runs the tests, which include the example above.

- **The page itself isn't proved.** That's all that it draws, prints and says, its controls, undo and other tabs, and turning the place where you drop a card into a slot.
- **Files** are only tested. That's reading and writing CSV and JSON, the browser's storage, and which spellings are one number. The ranges of weights, limits and codes are checked as they're typed or read, and a saved plan that lacks any field but its closed calls is refused.
- **The best choice** is compared with a trial of every choice, on small bays. That covers the first suggestion, the place that a drop takes among unseen cargo, the crane's order, and that what's left on the quay fits nowhere. That the usual order goes a tier at a time, and that a search improves anything at all, are tested too.
- **Making room** is proved to lose nothing, but just which containers go to the quay is only tested. So are that none goes which could have stayed, that the rest keep their order, and that a new route leaves later cargo in its place.
- **Closed calls** are proved to keep their bay. That their sheets then stay the same, and which calls a refusal says to reopen, are only tested.
- It's only tested that a route is accepted unless it breaks a rule below, which stack comes nearest its limit, and which containers are waiting to go back aboard.

## Limits

- The page plans one bay of up to 10 stacks of 8 tiers, over up to 8 ports. A container weighs from 0.1 to 99.9 t, in tenths of a tonne, and its number has up to 14 characters.
- Balance is the weight on the port side against the weight to starboard, without a middle stack. **It isn't a stability calculation, and nothing warns of a heavy container on a light one.**
- A container keeps one stack for its whole trip, and two in a stack keep their order while they're both aboard. The page doesn't plan restows into another stack, so a blocker can block again at a later port.
- *Stow the rest for me* never moves another container to make room, so it may leave on the quay one that a different layout would take.
- Suggestions may miss a move, so a drop can sometimes save a lift that none offers. The longer search may miss the best plan.
- **A suggestion can put OVER on a sheet,** and doesn't say so. Suggestions, the search and automatic stowing judge the balance on each leg, and not after each lift.
- A call of more than 20 lifts may miss the most level order, since its search is cut short to keep dragging quick.
- **Each stack has a hidden order,** which ranks even containers that are never aboard together. So two bays that look the same can behave differently once a correction or a new route brings two together. Say that a stack has one powered tier, and no call is closed. Reefer A goes from Hamburg to Rotterdam, and dry B from Rotterdam to Le Havre, so each stands in tier 1. Now send A on to Le Havre. It keeps its place if it was dropped in before B, and otherwise it goes back to the quay.
- The last 200 changes can be undone, until the page is reloaded or another tab changes the plan.
- A save in the browser that can't be read is set aside. The next change moves it to a key that ends in `.unread`, which the page has no way to open.
- Stet's pages are experimental, and this one has only been tried in Chromium.

## The other rules

### Stacks and the crane

- A container blocks at a port if it sails on, and one below it is discharged there **or is loaded there**.
- A stack's powered positions are its lowest tiers, as many as you enter. Cargo on the quay is in no weight, count or sequence.
- The allowed difference applies on every leg and after every lift, and exactly that difference is within it. Going over is a warning, and not a refusal. A drop's preview, on the quay too, *Stow the rest for me* and *Update weights* name each leg that goes out of balance, goes further out or comes back.
- The crane's usual order clears the bay from the top tier down and then fills it from the bottom up, each tier from the port side. If that goes over, the crane goes between the stacks in an order that doesn't, or else in one whose greatest difference is least. Each stack's own lifts keep their order, and a plan always gives the same order, on the sheet and in Play.
- A sheet's line that's over says OVER. That sheet begins with its greatest difference and the first lift to reach it, and the summary names the call. How the ship arrives doesn't count, so a call with no lifts has no warning.

### Moving cards and ports

- A card lands in the place that was chosen and shown, whether by a drag, a click, a tap or the keys. If that would break a limit on any leg, it's refused with the reason.
- Any empty slot means the top of its stack. A click or a tap on a card in another stack puts the held one on top of it. On a card in its own stack, the held one takes that card's tier.
- Picking a card up and putting it down unmoved changes nothing. Partway through a call, picking one up shows the arrival if the crane has yet to lift it off, and otherwise the departure.
- However the page is scrolled, a dragged card stays under the pointer or finger, and one that's moved by the keys is at its outlined gap.
- A route is saved in the order that its dialog shows, even with a port still held, which stays where it's shown if the route is refused. Escape puts a held port back, and so does Tab or a click on anything outside the list but *Save*.
- Cargo stays with a call that's renamed, dragged, or removed and added again with its code. A route is refused if it repeats a code, strands a container, or gives the old code of a call with cargo to another call.

### Changing the cargo

- Numbers that differ only in spaces, hyphens or capitals are one container. Any dash counts as a hyphen, and an invisible character as a space. A container may be given another spelling of its own number.
- A plan that was saved with such a pair opens with both, and the page warns until one is removed or renumbered. Either can be moved, corrected or respelled, though not to the other's exact spelling.
- A correction, a new route, a tighter limit or a new weight isn't refused because later cargo no longer fits. That cargo goes back to the quay, with a notice. The lowest have first claim to stay, and none goes that could have stayed with the rest. When later cargo is corrected, no other container goes for it, and for a weights file, only those that got heavier go.
- A dialog can't be saved once another tab has changed what it shows, and a search is dropped if the plan changes while it runs.
- A cargo row's Edit and Remove buttons are whole, and clear of each other, at every width from 320 pixels up. A table that's too wide scrolls beneath them.

### Reading CSV files

An import and a weights file are read alike.

- The first line names the columns, in any order and with or without capitals. Other columns are ignored, and so are empty lines and the spaces round a cell. Commas, semicolons, tabs or bars can separate the cells.
- A weight can have a decimal point or a decimal comma. It's rounded up to a tenth of a tonne, and refused if it has more than 16 places.
- **A stray quote on any line, as in `9'6"`, has the file refused,** even in a column or a line that's otherwise ignored. So does text that isn't UTF-8.
- A refused file changes nothing, and the notice names the first fault. One Undo takes back all of an accepted one.

**An import** needs the columns "container", "tonnes", "from", "to" and "reefer".

- Numbers are put in capitals, and ports are given by their codes, with the destination after the loading port.
- "reefer" is yes, y, true or 1 for a refrigerated container, and no, n, false or 0 for a dry one. **An empty cell means dry.**
- It's refused if it lists no containers, has one twice or has one that's already in the plan. So it is if any column's name is repeated, or any line has more or fewer cells than the first.

**A weights file** needs the columns "container" and "tonnes", once each.

- A container takes its weight in the bay or on the quay, however its number is spelled. Both of a pair that was saved twice take it, and count as two. A line for a container that isn't in the plan is skipped, whatever its weight says.
- It's refused if a container of the plan has no usable weight, or two that differ after rounding. So it is if that container's line has more or fewer cells than the first, since `12,5` between commas would be read as 12.
- The notice counts the weights that changed, those already right and the lines skipped. It names up to ten containers that went to the quay, and counts any more. If no weight changes, there's nothing to undo.

### Once the ship has sailed

- Calls close in order. The notice for one that can't close names the first ten containers that wait there, and counts any more. Closed calls are saved with the plan, and one that doesn't say has none.
- A closed call's sheet keeps its lifts, order and differences, but shows each port's present name and each container's present destination. Only Undo, opening a file, loading the sample and *Remove all the cargo*, which reopens every call, can replace what has sailed.
- Nothing can be added, imported or corrected so that it loads at a closed call. Later cargo may go beneath a shipped container, which then blocks. *Put everything on the quay* moves only later cargo.
- A correction or a weights file that would alter a closed call is refused with the calls to reopen, latest first. Even a respelling counts, but a file that gives a shipped container the weight that it has is accepted.
- A closed call can be renamed or given a new code. It can't be moved or removed, no call can go before it, and one open call has to remain.
- When a new destination, route or limit sends later cargo to the quay, the notice names every container. None goes that could have stayed in any order that keeps two that were already aboard together as they were.
- When a new route or a shipped container's new destination first puts two containers aboard together, the one that's loaded first goes lower, unless a reefer needs its place or the rest of the stack stands in the way.
- The page opens on arrival at the first open call, and goes there after opening a file or putting everything on the quay. Extra lifts at closed calls count as made, and the others as to come.

## The code

site/src/rules has plain values and functions, site/src/state has the vars and actions, and site/src/views has the markup, with a style sheet beside each file that needs one. wording.stet puts the rules' answers into words. The tests share steps.tests and rules/fixtures.tests.

Every change that can send cargo to the quay gives a `Refit`, from refit.stet, and room.stet decides which containers go. The workarounds for sortable, and which rest on which, are listed in state/holding.stet.

The page uses Stet's look, sortable, data_table, undo, uploads, icons, dialog, toasts, tabs, menus, tooltips and shortcuts. The Stacks dialog is a plain grid of fields and not a data_table, since it's a form that's saved as a whole, with nothing to sort, search or select.
