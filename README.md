# Fish Catch Sampling Sheet

A haul form for a survey boat. It says which fish still need an ear bone taken for ageing, queries unlikely measurements, and scales the measured baskets up to the whole catch. It runs in the browser with no server, and opens with a made-up haul to try.

It's written in Stet, whose pages are experimental, and it has only been tried in Chromium.

    stet run --watch    # serves it at http://127.0.0.1:8080
    stet test           # checks the code and runs its tests
    stet prove          # proves the claims
    stet release        # writes the site to site/dist, for any host of plain files

## Using it

Choose **Start your own survey**, check the species under **Protocol**, and add a haul. Then, for each species:

1. **Weigh baskets.** Enter every basket as unsorted, small or large, and tick those that you'll measure. A grade's first basket is ticked for you.
2. **Measure fish.** Type a length, Enter, a weight, Enter. The page chimes and stops you if it doubts the fish or wants its ear bone. Answer with Y or N. Enter alone doesn't answer, so a fast typist can't skip a question.
3. **Scale up.** Read the numbers by size, with the working for each grade.

**Envelopes** lists the voyage's ear bones. **Files** has CSV files and backups. The survey is kept only in this browser, which has room for about 35,000 fish, so back it up after each haul. After one visit over https or on localhost, the page opens without a network.

## The rules, and what's proved

These are proved for the code in site/src/rules, for every call that returns.

- **Each fish falls in exactly one length class.** A class holds the lengths from its lower bound up to the next one's, and a tally loses no fish and counts none twice.
- **Each envelope number belongs to one fish,** across the whole survey. The number that's suggested is free at the time. A saved list of fish that shares a number isn't loaded.
- **Large and small fish are scaled separately.** A grade's estimate for a class is its measured fish × the weight caught ÷ the weight sampled, to the nearest tenth. Nothing in another grade, haul or species changes that. If a grade has a sample basket, its estimate is never less than the fish that were measured.
- **A confirmed odd measurement stays in the record as entered.** No change to a survey alters its length, its weight or its flag, and none shortens the list of fish. Starting a new survey or opening a backup replaces the whole record, after a warning.
- **A doubtful fish is recorded only once it's confirmed,** and so is a doubtful correction. It's doubtful if it's longer than its species' limit, or if its weight is further from the typical one than both the tolerance and one gram. Working out the typical weight, a × length^b, is only tested.
- **A new fish's ear bone is asked for exactly when its class is short of the target.** Those that were missed or struck out don't count toward it.

Everything else is only tested: the totals, mean length and hourly rate, the check of the fish's weights against their baskets', whether a correction asks for an ear bone, all that the page draws, the CSV files, saving, backups and two tabs at once. The page tests read the figures, tables and charts back, and compare them with answers worked out by hand. Neither the sound of the chimes nor the look of a printout has been checked.

## What was decided where the brief is silent

- The six starting species have rough North Sea figures that come from no cited source. A real survey has to check them.
- Light fish and overlong fish are queried, as well as heavy ones. A query may name a likely slip, but never applies it.
- A mistaken fish is struck out, as on paper. It counts toward nothing, but stays in the record and keeps its envelope. That's also the only way to withdraw a confirmed measurement.
- Correcting a fish's envelope number frees the old number.
- A target counts in each haul, or over the whole survey, as its species' protocol says. Small and large fish share it.
- A grade with no sample basket or no measured fish is left out of the estimate, and the page says so. It never borrows another grade's rate.
- Scaling uses the baskets' weights. The page warns if their fish weigh over 10% more or less.

## The code

site/src/rules has the rules, with no vars or views. site/src/state has what's saved and where the technician is, and site/src/views has the screens.

The page uses Stet's look, icons, data_table, dialog, toasts, tabs, tooltips, shortcuts and the file button from uploads. It leaves these:

- **data_table's grid,** since an edit in a cell has no place for a query.
- **extra/undo,** since going back a step would erase a confirmed fish and free its envelope.
- **menus and combobox,** since the choices are few, and a plain button or select takes fewer presses with wet gloves.

The charts are plain SVG, because this copy of Stet has no part for them.
