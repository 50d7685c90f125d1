# Fish Catch Sampling Sheet

A haul form for a survey boat. It says which fish still need an ear bone taken for ageing, queries unlikely measurements, and scales the measured baskets up to the whole catch. It runs in the browser with no server, and opens with a made-up haul to try.

It's written in Stet, whose pages are experimental, and it has only been tried in Chromium.

    stet run --watch    # serves it at http://127.0.0.1:8080
    stet test           # checks the code and runs its tests
    stet prove          # proves the claims
    stet release        # writes the site to site/dist, for any host of plain files

## Using it

Choose **Start your own survey**, check the species under **Protocol**, and add a haul. Then, for each species:

1. **Weigh baskets.** Enter every basket as unsorted, small or large, and tick those that you'll measure. A grade's first basket is ticked for you. [One of over 100 kg](#a-heavy-basket) is queried.
2. **Measure fish.** Type a length, Enter, a weight, Enter, or [just the length](#lengths-only), or [a length and a count](#a-pile-of-one-length). The page chimes and stops you if it doubts the fish or wants its ear bone. Answer with Y or N, in either case, from anywhere in the question. A held key answers once. [Typing on](#typing-on), from a digit, doesn't answer.
3. **Scale up.** Read the numbers by size, with the working for each grade.

Where the browser's language has a decimal comma, one comma is always the decimal mark in a basket's weight, a haul's position or a species' exponent, so 24,855 is weighed to the gram. A refused basket there says to use a comma. A figure that could be two numbers is still refused, such as 24.855 in German or 1,250 in English.

A length, a weight, a basket weight or an envelope number that's refused sounds a third chime, in a correction too. Its field says what it accepts, or whose envelope that is, until you change the entry. Enter on an empty length or weight at the board only moves on.

While a new fish, a weight or a basket is queried, the page asks before a change of step, species, haul or screen drops it. Staying leaves the query as it was, and leaving records nothing. Remove haul and Remove species ask too, and name what will go.

A fish that's entered again can take over its struck-out entry's envelope. Give that number at the request or in a correction, and press **Move it to this fish**, which neither Y nor Enter in the field does. The old entry is then noted "envelope moved". Restoring it takes nothing back, and asks for no ear bone. Older versions of this page can't read a survey that has such a note.

**Envelopes** lists the voyage's ear bones. There and in the record, a phone shows each fish as a card. **Files** has CSV files and backups. The survey is kept only in this browser, which has room for about 34,000 fish, so back it up after each haul. If a save fails, the page says so, and the browser asks before it's closed. After one visit over https or on localhost, the page opens without a network.

### Typing on

She types with her eyes on the fish, so the next fish may come wherever the focus is.

- **At the board, a digit that's typed outside a text field or a dialog** goes to the end of the length, or to the question if one is open. The buttons still work by Tab and Enter, and a dialog takes keys as usual.
- **Once she has typed a digit at a question, outside its field, Tab and Enter do nothing** until she presses Escape or clicks. The question says so, and each such Enter sounds the refusal chime. Y and N still answer. A question gets the focus back when she chooses a grade or closes a dialog. The limit is that a Tab before any digit still reaches its field or a button.
- **Whatever is typed at the end of a refused figure is ignored,** unless the figure is blank, until she deletes something, selects, clicks in it or moves the cursor. The field says so, and Enter chimes again. In a question, Y and N still answer, and an ignored digit holds Tab for as long.

### A heavy basket

A basket of over 100 kg is queried, with the query's chime. Y adds it as typed, since a bulk weight can be real. N adds nothing, and leaves its field empty and ready. Typing on doesn't answer, and changing any basket's field withdraws the query. Saved baskets, backups and Undo aren't queried, and a confirmed basket has no flag.

The limit is that a slip of up to 100 kg passes, such as 85 for 8.5.

### Lengths only

Under **Protocol**, each species' **Weigh** is "every fish" or "only aged fish". It starts as "every fish", in old surveys and backups too, and changing it alters no recorded fish.

- **At the board,** under "only aged fish", a length and Enter records the fish with no weight. An unweighed fish that's under its species' limit, 5 cm to start with, is queried as short. Long wins if both apply.
- **A fish that's asked for its ear bone and has no weight is asked for that first,** with a chime, under either setting. Y opens a field for it, where Enter or Y saves it, and N leaves the fish unweighed. Typing on answers nothing and fills no field. A heavy or light weight is queried, and is asked for again unless it's confirmed. The question waits through a reload or a change of screen.
- **A correction** may add a weight or leave it blank, and may clear one only under "only aged fish". Adding or clearing one is a changed measurement. A fish that was confirmed long or short with no weight may be given one, once. Only that weight is queried, and the fish keeps its length and its flag.
- **An unweighed fish is scaled like any other.** Against the sample baskets it counts at the typical weight for its length, and the page then says "about", and how many were unweighed. The warning comes when fish and baskets differ by more than a tenth of the baskets' weight plus a tenth of the guessed part.
- **A guess is never given as a fish's own weight.** The record and Envelopes show a dash, the fish file has a blank, and the weight chart leaves the fish out.

Older versions of this page can't read a survey that has an unweighed fish or one that was confirmed short, and they forget the two settings.

### A pile of one length

Under "only aged fish", type a length, a times sign and a count, as in `24.5*12`. The sign is `*`, x, X or ×, with or without spaces, and the **×** button types it for a touch keypad.

- **Enter records that many fish, or none.** They go into the grade at the board, numbered in a row, and each is then corrected or struck out by itself. The estimate is the same as if they'd been entered singly.
- **A count is a whole number from 1 to 30.** Enter a bigger pile in parts. Any other count is refused, and so is any count under "every fish" or in a correction.
- **A short or long length is queried once,** with its count. Y records and flags them all, and N or leaving records none.
- **Its fish are asked for their weights and ear bones one at a time,** as if they'd been entered singly. Each waits in line until no request is open on its sheet, and is asked only if its class is still short then. So a missed ear bone is made up from the same pile, and once the class is full the rest aren't weighed. The line waits through a reload or a change of screen.

Older versions of this page can't read a survey in which a fish is in line.

### One tab at a time

The first tab that's opened works on the survey, and goes on working if it's reloaded. Any other shows a notice and **Work here**, which succeeds once the working tab has closed, left the page or crashed. It brings all that was saved.

**That needs https or localhost,** and a browser with Web Locks, which the main ones have had since 2022. Over plain http, as from another computer on the boat's network, or where the browser refuses the lock, every tab works. Keep to one there, since two can lose a fish that's saved at the same moment, or after a failed save give one envelope to two. A tab that's still open from before this rule takes no lock either, so reload it.

## The rules, and what's proved

These are proved for the code in site/src/rules, for every call that returns. Three jobs that they rely on are only tested:

- **Passing on what she did.** The page has to read her figures and counts, pick the right fish and grade, and call a measurement or a basket confirmed only when she has said yes.
- **Showing the answers.** The page has to put each question, give each warning, and show and export each figure.
- **Working out a fish's typical weight,** a × length^b. The weight queries use it, and so does the guess for unweighed fish.

The rules:

- **Each fish falls in exactly one length class.** A class holds the lengths from its lower bound up to the next one's, and a tally loses no fish and counts none twice.
- **Each envelope number belongs to one fish,** across the whole survey. A struck-out fish keeps its number, until that's corrected or moved to another fish. The number that's suggested is free at the time. A saved survey in which two fish share a number isn't loaded.
- **Large and small fish are scaled separately.** A grade's estimate for a class is its measured fish × the weight caught ÷ the weight sampled, to the nearest tenth. The total adds up the grades after scaling each. Nothing in another grade, haul or species changes a grade's estimate.
- **Every basket counts, and so does every fish that isn't struck out,** however odd. If a grade has a sample basket, its estimate is never less than the fish that were measured.
- **A grade is flagged if it can't be scaled, or if its fish and its sample baskets differ too much in weight.** They may differ by a tenth of the baskets' weight, plus a tenth of what's guessed for unweighed fish.
- **Giving or clearing a weight changes no estimate,** in any grade and class or in the total. An unweighed fish's ear bone counts toward the target as any other's does.
- **A saved weight is never a guess.** Recording a fish, correcting it and answering for its weight each save just the weight that they're given, or none. No other change touches a weight.
- **A confirmed odd measurement stays in the record as entered.** The fish keeps its length, its flag and any weight that it has. If it has no weight, it can gain one. No fish is ever erased, except that starting a new survey or opening a backup replaces the whole record.
- **A doubtful fish is recorded only once it's confirmed,** and so is a doubtful correction or weight. A fish is doubtful if it's over its species' upper limit for length, or unweighed and under the lower limit. So is one whose weight is further from the typical one than both the tolerance and one gram. If a fish that's confirmed already gains a weight, only the weight is doubted.
- **A basket of over 100 kg is added only once it's confirmed,** and then with the weight that's given. Any other is added at once, if its haul and species are there.
- **A count records exactly that many fish, or none,** in a row, each with the pile's length, grade and flag and no weight.
- **The estimate is the same whether fish are entered singly or by count,** in each grade and class and in the total.
- **A new fish's ear bone is wanted exactly when its class is short of the target.** The same goes for a fish whose length or weight is corrected, unless its ear bone has been collected, missed or moved already. Only the collected ear bones of fish that aren't struck out count toward the target, and in the tally. A request that's answered with no envelope counts as missed only if its class is still short.
- **If a pile's class is short, its first fish's ear bone is wanted, and the rest wait in line.** When no request is open, moving the line up passes over the fish whose class is full, and stops at the first whose class is short. It skips any that are struck out. That the page moves the line up whenever a request ends is only tested.
- **The text that's saved reads back as the same survey,** and so does a backup that's opened. That no sound backup is turned away is only tested.
- **Each change alters only what this table says.** It's refused only for the reasons given, or because its haul, species, basket or fish isn't there, and it then changes nothing.

| Change | It alters | It's refused if |
|-|-|-|
| Recording a fish | The list of fish, by adding it as entered | It's doubtful and unconfirmed, or has no weight under "every fish" |
| Recording a pile | The list of fish, by adding that many | It's doubtful and unconfirmed, or its species is under "every fish" |
| Moving the line up, after an ear bone's answer, a correction, a striking out or a restoring | The ear bones of that sheet's fish in line, as far as the first that's wanted | |
| Answering for a weight | That fish's weight, and its flag if it had none, or else that it can't be weighed | None is due, or it's doubtful and unconfirmed |
| Answering for an ear bone | That fish's ear bone | None is due, or the envelope is another's |
| Striking out or restoring | Whether that fish is struck out | |
| Correcting | That fish's grade, measurement and ear bone, and its flag if it had none and the measurement is new | The envelope is another's, a confirmed measurement changes other than by gaining a weight, the new one is doubtful and unconfirmed, or a weight is cleared under "every fish" |
| Moving an envelope | What that answer or correction does, and the old entry's ear bone, which becomes "moved" | The envelope isn't another fish's that's struck out, or the answer or correction would be refused for any other reason |
| Adding, ticking or removing a basket | That one basket, or just its tick | A new one is over 100 kg and unconfirmed |
| Saving a haul or a species | That haul or species | Its number or name is another's |
| Removing a haul or a species | That haul or species | It has a basket or a fish |
| Renaming the survey | Its name | |

The claims in site/src/app.stet cover every screen:

- A fish is added or altered only by the table's first eight changes.
- Every basket that's added goes through the check for a heavy one, except in the made-up example and at Undo, which comes only after a removal.
- The survey is replaced only after a yes, or from the dialog for a new survey.
- A haul or a species is removed only after a yes.
- Another step, species or haul is opened only after the check for a queried fish or basket.
- Only six functions write to the browser's storage. One changes the survey, one replaces it, and four keep her place, the chime setting and the tab's turn.

They don't say that the yes was to the right question, that Undo puts back the weight that was removed, which of the dialog's buttons erases, or that those six functions save the right thing under the right name. They cover Stet's `Storage`, but not the browser's own API.

### Checked as it runs

Changing or replacing the survey first checks that it's this tab's turn, and a claim proves that neither skips the check. A saved survey or a backup is refused if a value is out of range, if a fish or a basket has no haul or species, if its ids could clash, or if it repeats a haul's number or a species' name. So is a backup that lacks one of its main parts. A sum that overflowed would stop with an error, and not give a wrong figure.

### Only tested

The proofs stop at the rules' answers.

- **That each control asks for the right change.** changes.tests takes random steps in two tabs that have no lock, and compares the saved survey after each.
- **That only one tab has its turn.** tabs.tests opens, closes and reloads tabs at random. test/tabs.mjs has Chromium leave the page, come back, crash, and open it over plain http.
- **All that the page draws, and the CSV files.** That includes a class's sum over its grades, the mean length and the hourly rate. Tests read them back for examples that were worked out by hand. figures.tests and rules/reports.tests also compare random surveys' tables and figures with rules/by_hand.tests, a slow version that shares none of their arithmetic.
- **That a refused figure chimes, and that a queried fish is asked about.** refusals.tests tries every field for a figure. leaving.tests presses every link and button that has text while a weighed fish is queried, which is also all that covers a change of screen.
- **All of [Typing on](#typing-on).** next_fish.tests types a fish from each control that Tab reaches. held_question.tests types random keys at each of the board's questions, and refusals.tests does after a refusal in every field. held_figure.tests tries the ways to go on.
- **That a heavy basket is put to her, and only a yes confirms it,** in heavy_baskets.tests.
- **Reading a decimal comma,** in decimal_comma.tests.
- **That the weight is asked for before the ear bone,** with a chime, and that typing on fills no field, in views/weight_request.tests.
- **A pile's entry, its query, the × button and the line under the board,** in piles.tests. pile_ear_bones.tests ends a request in each way and expects the next in line. rules/pile.tests compares piles with single fish, whichever ear bones are missed.
- **That nothing in the top bar overlaps,** at 13 widths from 280 to 1,920 pixels.
- **That only its button moves an envelope,** in moving.tests.
- **The rest:** which reason a refusal gives, what a question says and which keys answer it, the grade at the board, the hints, the order of hauls and species, and the browser's storage.

Nobody has listened to the chimes, and the printout has only been seen on a screen.

## What was decided where the brief is silent

- The six starting species have rough North Sea figures that come from no cited source. A real survey has to check them.
- Light fish and overlong fish are queried, as well as heavy ones. A query names all that's odd about a fish, though one that's too long is flagged only as long. It may name a likely slip, but never applies it.
- The weight question has the ear bone's chime, which sounds again for the request that follows. It also sounds when a correction or a restoring raises the question, but not for one that was waiting through a reload or a change of screen.
- After "Can't weigh it", that fish is never asked for its weight again, though a correction can give it one. Any other fish whose weight is cleared is asked for it, if its ear bone is due. The weight is asked for even if the class has filled meanwhile.
- A pile's fish that's in line has no request yet, and no note. Once it has been passed over it isn't asked later, even if its class falls short again. One that's struck out while in line is judged when it's restored, and one whose length or weight is corrected is judged at once.
- A refused figure ignores typing in a correction and for a basket too, and in a correction an ignored digit holds Tab. A refusal puts the cursor at the end of its figure. Coming into a field by Tab selects its figure, so typing then replaces it.
- The × button types at the cursor, so like any key in the field it withdraws a query, and is ignored at the end of a refused figure. Tab skips it. The line under the board gives a pile's count until one of its fish is struck out or given another length, or she leaves the board, and then gives the last fish.
- One basket is queried at a time, so a second heavy one takes the query over and leaves the first in its field. The page shows figures the English way in any language, so a query of 2485 says "2,485 kg".
- A blank basket weight chimes, as any refused figure does. A haul's details and a species' protocol don't, since they aren't typed with an eye on a fish.
- New haul asks about a queried fish or basket when it's pressed, and not when the haul is saved. The browser's own Back and reload drop a queried fish, weight or basket unasked. Nothing asks about a half-typed fish or basket, and Escape closes a half-filled dialog.
- A mistaken fish is struck out, as on paper. It counts toward nothing, but stays in the record and keeps its envelope unless that's moved. Striking out is also the only way to withdraw a confirmed measurement.
- Correcting a fish's envelope number frees the old number, and clearing it marks the ear bone as missed. A fish whose envelope was moved keeps that note through corrections, until it's given a number.
- Where two tabs can work at once, a correction's query is withdrawn if another tab changes that fish's measurement, grade or envelope. Once a tab has replaced the survey, every tab drops its open forms and starts at the latest haul, and Undo doesn't bring a basket back.
- The grade at the board starts as the latest fish's, or else the first sample basket's. Once a sheet has fish, only the technician changes it.
- A request for an ear bone stays open until it's answered. If its class reaches the target meanwhile, it says that the ear bone is no longer needed.
- A target counts in each haul, or over the whole survey, as its species' protocol says. Small and large fish share it.
- A grade with no sample basket or no measured fish is left out of the estimate, and the page says so. The CSV file gives it a blank estimate, in a row with no class if it has no fish. It never borrows another grade's rate.
- Scaling uses the baskets' weights. The page warns if their fish weigh too much more or less, and so does the CSV file's `weights_disagree`. The guess for unweighed fish follows the protocol as it is now.

## The code

site/src/rules has the rules, with no vars or views. site/src/state has what's saved and where the technician is, and site/src/views has the screens.

The page uses Stet's look, icons, data_table, dialog, toasts, tabs, tooltips, shortcuts and the file button from uploads. It leaves these:

- **data_table's grid,** since an edit in a cell has no place for a query.
- **extra/undo,** since going back a step would erase a confirmed fish and free its envelope.
- **shortcuts' Listener,** since it leaves a field its letters, and Y has to answer from the envelope's.
- **the router's hold_before_leaving,** since it would also ask at Back and at a reload.
- **menus and combobox,** since the choices are few, and a plain button or select takes fewer presses with wet gloves.

The charts are plain SVG, because this copy of Stet has no part for them.
