# Container Stack Planner

A web page for stowing one bay of a container ship. It shows which containers have to be lifted off and put back at each port, and helps you get rid of those extra lifts. It has no server, and keeps its plan in the browser. It's written in Stet, whose pages are experimental, and has only been tried in Chromium.

    stet run --watch    # serves the page, with Node 22.15 or later
    stet test
    stet prove

## Using it

It opens on a sample voyage that's badly stowed.

- **Bay plan.** Choose a port, and see the bay on arrival or departure. Yellow cards are in the way there. Drag a card to another place or to the quay, or click it and use the arrow keys. Before you drop it, the page says what it would save or cost, or why it can't go there.
- **Play** runs the voyage one lift at a time. J, K and L step back, pause and step on.
- **Suggested swaps** are the best single changes. *Search for a better plan* makes many at once, and *Stow the rest for me* finds places for what's on the quay.
- **Cargo** is where containers are added, corrected and imported from CSV. **Route** and **Stacks** set up to 8 ports, and up to 10 stacks of 8 tiers. **Plan** saves, opens and clears a plan.
- **Crane sheets** prints the sequence of lifts for each call.

Any change can be undone, until the page is reloaded or another tab changes the plan.

## How it reads the brief

- A container keeps one stack for its whole trip, and a stack has one order for the whole voyage. Blockers go back into the same stack in the same order, so one can block again at a later port. The page doesn't plan restows into another stack.
- A container blocks at a port if it sails on, and one below it is discharged there **or is loaded there**. Lifting it off and putting it back is one rehandle, which the page calls an extra lift. That takes two lines on a crane sheet.
- A stack's powered positions are its lowest tiers, as many as you enter.
- Balance is the weight on the port side against the weight to starboard, without a middle stack. It isn't a stability calculation. Going over the allowed difference is a warning, and not a refusal. The crane works a tier at a time, but its sequence may pass that difference during a call.
- A drop that would break a limit on any leg is refused. If a corrected container or a tighter limit would break one, what no longer fits goes back to the quay. Cargo on the quay is in no weight, count or sequence.
- Weights are in tenths of a tonne. A finer one in a CSV file is rounded up.

## What's proved

The claims are in site/src/rules.

| Rule | File |
|-|-|
| On every leg, no stack is over its weight limit or its height, and every refrigerated container is in a powered position. An order of containers is refused only if it would break one of those. | stack.stet |
| No container floats or is lifted from beneath another. In a crane sequence, each lift takes the top container of a stack or sets one directly on top, and the lifts turn the bay as it arrives into the bay as it sails. | crane.stet |
| Each blocking container is exactly one rehandle at that port, however many it covers, in the port's count and in the voyage's. The sequence has one "Lift off" and one "Put back" for it, and none for any other container. | blocking.stet, plan.stet, crane.stet |
| No container is in two places, and moving, swapping, stowing and searching never lose, add or alter one. | plan.stet, placing.stet, stowing.stet, reshuffle.stet |
| A suggestion saves just the lifts that it's credited with, or else improves the balance. Neither it nor any step of the search adds a lift, leaves cargo ashore, or takes a leg further past the allowed difference. That's so because every proposal is checked, and dropped if it fails. | advice.stet, reshuffle.stet |

## What's only tested

- All that the page draws and prints, its controls, undo, saving and files.
- Adding up each side's weight, which the last rule above relies on.
- That a card lands in the slot where it's dropped.
- That the weight and power limits also hold between the lifts of a call.
- That editing the cargo, the route or the stacks loses no other container.
- That anything is suggested at all. On small bays, the first suggestion is compared with a trial of every swap and move. The longer search may miss the best plan, and stowing automatically may leave on the quay a container that a different layout would take.

## The code

site/src/rules has plain values and functions, site/src/state has the vars and actions, and site/src/views has the markup, with a style sheet beside each file that needs one.

The page uses Stet's look, sortable, data_table, undo, uploads, icons, dialog, toasts, tabs, menus, tooltips and shortcuts. The Stacks dialog is a plain grid of fields and not a data_table, since it's a form that's saved as a whole, with nothing to sort, search or select.
