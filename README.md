# Fish Catch Sampling Sheet

This is a form for measuring the catch on a survey boat. You weigh a haul's baskets, and measure the fish from a few of them. The page says which fish need an ear bone taken to read their age, asks about unlikely measurements, and estimates how many fish of each size were in the whole haul. It runs in the browser, with no server.

## Start it

The page is written in Stet. Run this in the project's folder, and open http://127.0.0.1:8080.

    stet run --watch

`stet release` writes the site to site/dist, for any host of plain files. After one visit over https or on localhost, the page opens without a network.

## Work one haul

1. The first visit shows a made-up survey. Press **Start your own survey**, name it `Practice`, and press **Erase and start**.
2. Press **New haul**, type `30` for **Tow (minutes)**, and press **Save haul**. Haul 1 opens at haddock. One species in one haul is a *sheet*.
3. Every basket is weighed under a *grade*, which is unsorted, small or large. Click the field under **Small**, and type `1` Enter `9` Enter. Under **Large**, type `1.2` Enter. Each grade's first basket is ticked for you as a *sample*, which is a basket whose fish you'll measure. Small now shows 10 kg caught and 1 kg sampled, and is scaled by ×10.00.
4. Press **Measure fish**. This opens *the board*, where you type each fish's length in cm and weight in g. It starts at Small. Type `30` Enter `250` Enter.
5. The page chimes and says "Collect an ear bone". That's a *request*. Fish are counted in *length classes*, and this one's class, 30.0–30.9 cm, is short of its *target* of two ear bones. Press Y to say that the bone is in envelope 1.
6. Type `30` Enter `260` Enter, and press Y. Then type `30.5` Enter `270` Enter. The class is now full, so no ear bone is needed.
7. Make a slip by typing `29` Enter `2300` Enter. The page says "2,300 g is heavy for 29 cm". That's a *query*. Y would confirm the fish, and *flag* it as heavy. Press N to measure again, type `29` Enter `230` Enter, and press Y for its ear bone.
8. Press **Large**. Type `40` Enter `600` Enter Y, and then `40` Enter `620` Enter Y.
9. Press **Scale up**. The estimate is 42 fish in 11.2 kg, with a mean length of 30.4 cm, and 84 fish per hour.

| Length (cm) | Measured | Small | Large | Whole haul |
|-|-|-|-|-|
| 29.0–29.9 | 1 | 10.0 | – | 10.0 |
| 30.0–30.9 | 3 | 30.0 | – | 30.0 |
| 40.0–40.9 | 2 | – | 2.0 | 2.0 |

*The record*, below the board, lists the sheet's fish. There you can correct one, or *strike out* a mistake as you would on paper. **Envelopes** lists the whole survey's ear bones, and a phone shows both lists as cards. **Files** has CSV files and backups. **Protocol** has each species' classes, target and limits. The six starting species have rough North Sea figures from no cited source, so check them before a real survey.

## The rules

An item that begins with **Proved** is proved for every input. The others are only tested, except as [What's proved](#whats-proved) says.

### Entering fish

- A fish goes into the grade at the board. That starts as the latest fish's, or else the first sample basket's. Once a sheet has fish, only you change it.
- Under Protocol, a species' **Weigh** is "every fish" or "only aged fish". It starts as "every fish", in old surveys and backups too, and changing it alters no recorded fish.
- **Proved:** Only under "only aged fish" can a fish be recorded with no weight, or have its weight cleared by a correction.
- Under that setting, a length and Enter records a fish. You can also enter a *pile* of fish of one length, as in `24.5*12`. The sign is `*`, x, X or ×, with or without spaces. The count is a whole number from 1 to 30, so enter a bigger pile in parts. Any other count is refused, and so is a count under "every fish" or in a correction.
- **Proved:** A pile records exactly that many fish, or none. They're numbered in a row, each with the pile's length, grade and any flag, and no weight.
- The **×** button is for a touch keypad. It types at the cursor, just as a key does, and Tab skips it.
- The line under the board gives the last fish. After a pile it gives the count instead, until one of those fish is struck out or given another length, or you leave the board.

### Queries

Queries and requests are both *questions*. Y or N answers one, in either case and from anywhere in it, and a key that stays down answers once. A question gets the focus back when you choose a grade or close a dialog. Queries, requests and refused figures each have their own chime.

- **Proved:** A doubtful fish, correction or weight is saved only once it's confirmed. A fish is doubtful if it's over its species' upper limit for length, or unweighed and under the lower limit. So is one whose weight is further from the typical one than both the species' tolerance and one gram. If a confirmed fish gains a weight, only the weight is doubted.
- The typical weight is a × length^b, from the protocol, where the lower limit starts at 5 cm. A confirmed fish is flagged as long, short, heavy or light, and long wins over the others. A query names all that's odd, and may name a likely slip, but never applies it. A pile is queried once, with its count.
- **Proved:** A confirmed odd measurement stays in the record as entered. The fish keeps its length, its flag and any weight that it has. If it has no weight, it can gain one.
- **Proved:** A basket of over 100 kg is added only once it's confirmed, and then with the weight that's given. Any other is added at once, if its haul and species are there.
- A confirmed basket has no flag, and N leaves its field empty and ready. One basket is queried at a time, so a second takes the query over, and the first stays in its field. Saved baskets, backups and Undo aren't queried.
- Changing a queried fish's field withdraws its query, and changing any basket's field withdraws a basket's.
- While a new fish, a weight or a basket is queried, the page asks before you change the step, species, haul or screen, or as you press New haul. Staying leaves the query as it was, and leaving saves nothing. Remove haul and Remove species ask too, and name what will go.

### Ear bones and envelopes

- A target counts in each haul or over the whole survey, as the protocol says. The grades share it.
- **Proved:** A new fish's ear bone is wanted exactly when its class is short of the target. So is that of a fish whose length or weight is corrected, unless its ear bone has been collected, missed or moved already. Only the collected ear bones of fish that aren't struck out count toward the target and in the tally, whether or not they're weighed. A request that's answered with no envelope counts as missed only if its class is still short.
- A request stays open until it's answered, even through a reload or a change of screen. If its class fills meanwhile, it says that the ear bone is no longer needed.
- If the fish has no weight, you're asked for that first, under either setting, and even if its class has filled. Y opens a field, where Enter or Y saves it. A queried weight is asked for again unless you confirm it. N leaves the fish unweighed, and it's never asked for its weight again, though a correction can give it one.
- A request for a weight chimes even if a correction or a restoring raised it. One for an ear bone chimes only when it follows a new fish or the answer for a weight. Neither chimes if it was waiting through a reload or a change of screen.
- **Proved:** If a pile's class is short, its first fish's ear bone is wanted, and the rest wait *in line*. When no request is open on the sheet, moving the line up passes over the fish whose class is full, and stops at the first whose class is short. It skips any that are struck out.
- The page moves the line up after an ear bone's answer, a correction, a striking out or a restoring, so a missed ear bone is made up from the same pile. The line is saved with the survey. A fish in line has no request or note, and once it's passed over it's never asked, even if its class falls short again. One that's struck out in line is judged when it's restored, and one whose length or weight is corrected is judged at once.
- **Proved:** Each envelope number belongs to one fish, across the whole survey, so another's is refused. A struck-out fish keeps its number until that's corrected or moved. The number that's suggested is free at the time. A saved survey in which two fish share a number isn't loaded.

### Putting mistakes right

- Each fish in the record, even one of a pile, is corrected or struck out by itself. A struck-out fish counts toward nothing, and can be restored. Striking out is the only way to withdraw a confirmed measurement.
- **Proved:** No fish is ever erased, except that starting a new survey or opening a backup replaces the whole record.
- A correction may add a weight, or leave it blank. Adding or clearing one counts as a new measurement.
- Correcting an envelope number frees the old one, and clearing it marks the ear bone as missed.
- A fish can take over a struck-out fish's envelope. Give that number at the request or in a correction, and press **Move it to this fish**, which neither Y nor Enter in the field does. The old entry is noted "envelope moved" until it's given a number. Restoring it takes nothing back, and asks for no ear bone.

### Refused figures, and typing on

- A length, weight, basket weight or envelope number that's refused chimes, even in a correction. Its field says what it accepts, or whose envelope that is, until you change it. A blank basket weight is refused, but Enter on a blank at the board only moves on. A haul's details and a protocol don't chime.
- Where the browser's language has a decimal comma, one comma is always the decimal mark in a basket's weight, a haul's position or a species' exponent, so 24,855 is weighed to the gram. A refused basket there says to use a comma. A figure that could be two numbers is refused, such as 24.855 in German or 1,250 in English.

With your eyes on the fish, you may type the next one without seeing that the page has stopped. That's *typing on*.

- At the board, a digit that's typed outside a text field or a dialog goes to the end of the length, or to the question if one is open. The buttons still work by Tab and Enter.
- Typing on from a digit answers no question, and fills none of its fields. Once you've typed a digit at a question, outside its field, Tab and Enter do nothing until you press Escape or click. The question says so, and each such Enter sounds the refusal's chime. Y and N still answer.
- A refusal puts the cursor at the end of its figure. Unless that's blank, what you type there is ignored until you delete something, select, click in the field or move the cursor. The field says so, and Enter chimes again. In a question or a correction, an ignored digit blocks Tab for as long. Y and N still answer a question from there.

### The estimate

- **Proved:** Each fish falls in exactly one length class. A class holds the lengths from its lower bound up to the next one's, and a tally loses no fish and counts none twice.
- **Proved:** Large and small fish are scaled separately. A grade's estimate for a class is its measured fish × the weight caught ÷ the weight sampled, to the nearest tenth. The total adds up the grades after scaling each. Nothing in another grade, haul or species changes a grade's estimate.
- **Proved:** Every basket counts, and so does every fish that isn't struck out, however odd. If a grade has a sample basket, its estimate is never less than the fish that were measured.
- **Proved:** Each grade's and class's estimate, and the total, are the same whether fish are entered singly or by the pile. Giving or clearing a weight changes none of them.
- **Proved:** A grade is marked if it can't be scaled, or if its fish and its sample baskets differ too much in weight. They may differ by a tenth of the baskets' weight, plus a tenth of what's guessed for unweighed fish.
- The page warns of both, and shows each grade's working. A grade with no sample basket or no measured fish is left out, and never borrows another's rate. The CSV file gives it a blank estimate, in a row with no class if it has no fish, and reports the weights in `weights_disagree`.
- The guess for an unweighed fish is the typical weight for its length, by the protocol as it is now. The page then says "about", and how many were unweighed. The fish itself has a dash in the record and in Envelopes, a blank in the fish file, and no dot in the weight chart.
- **Proved:** A saved weight is never a guess. Recording a fish, correcting it and answering for its weight each save just the weight that they're given, or none. No other change touches a weight.

### Saving, and tabs

- If a save fails, the page says so, and the browser asks before it's closed.
- **Proved:** The text that's saved reads back as the same survey, and so does a backup that's opened.
- A saved survey or a backup is checked as it's read. It's refused if a value is out of range, if a fish or a basket has no haul or species, if its ids could clash, or if it repeats a haul's number or a species' name. So is a backup that lacks one of its main parts. A sum that overflowed would stop with an error, and not give a wrong figure.
- Older versions of this page can't read a survey with a fish that's unweighed, confirmed short, in line or noted "envelope moved". They also forget the Weigh setting and the lower limit.
- The first tab that's opened works on the survey, even after a reload. Any other shows **Work here**, which succeeds once the working tab has closed, left the page or crashed, and brings all that was saved.
- That needs https or localhost, and a browser that grants a Web Lock, as the main ones have since 2022. Otherwise every tab works, and so does one that's still open from a version with no lock, until you reload it. There, a correction's query is withdrawn if another tab changes that fish's measurement, grade or envelope.
- Once the survey is replaced, every tab drops its open forms and starts at the latest haul, and Undo doesn't bring a basket back.

## Limits

- The survey is kept only in this browser, which has room for about 34,000 fish, so back it up after each haul.
- Two copies of the page on one host share one survey, and the page doesn't open from a file.
- Where every tab works, as over plain http, keep to one. Two can lose a fish that's saved at the same moment, or after a failed save give one envelope to two fish.
- The browser's Back and reload drop a queried entry without asking. Nothing asks about a half-typed fish or basket, and Escape closes a half-filled dialog.
- Figures are shown the English way in every language, so 2485 kg is "2,485 kg".
- A slip in a basket's weight passes if it's 100 kg or less, such as 85 for 8.5.
- After a refused weight, the next fish's weight can land in the length, though nothing is saved.
- Tab into a refused field selects its figure, so typing then replaces it.
- Typing on can press a dialog's button, such as Leave. A Tab before any digit can also reach a question's field or buttons.
- A correction's query doesn't chime.
- Y doesn't answer on a Russian or Greek keyboard layout.
- Envelopes prints only the rows that are showing, and the estimate's chart prints its key only with backgrounds.
- Stet's pages are experimental, and this one has only been tried in Chromium.

## What's proved

`stet prove` proves the rules that are marked above, for every call of the code in site/src/rules that returns. It also proves that each change alters only what this table says. A change is refused only if a marked rule forbids it, if its haul, species, basket or fish isn't there, or for a reason in the table. It then alters nothing.

| Change | It alters | It's also refused if |
|-|-|-|
| Recording a fish | The list of fish, by adding it as entered | |
| Recording a pile | The list of fish, by adding that many | |
| Moving the line up | The ear bones of that sheet's fish in line, as far as the first that's wanted | |
| Answering for a weight | That fish's weight, and its flag if it had none, or else that it can't be weighed | None is due |
| Answering for an ear bone | That fish's ear bone | None is due |
| Striking out or restoring | Whether that fish is struck out | |
| Correcting | That fish's grade, measurement and ear bone, and its flag if it had none and the measurement is new | |
| Moving an envelope | What that answer or correction does, and the old entry's ear bone, which becomes "moved" | The envelope isn't another fish's that's struck out, or the answer or correction would be refused anyway |
| Adding, ticking or removing a basket | That one basket, or just its tick | |
| Saving a haul or a species | That haul or species | Its number or name is another's |
| Removing a haul or a species | That haul or species | It has a basket or a fish |
| Renaming the survey | Its name | |

The claims in site/src/app.stet cover every screen:

- A fish is added or altered only by the table's first eight changes.
- Every basket goes through the check for a heavy one, except in the made-up survey and at Undo, which comes only after a removal.
- The survey is replaced only after a yes, or from the dialog for a new survey. A haul or a species is removed only after a yes.
- Another step, species or haul is opened only after the check for a queried entry.
- Every change to the survey, and every replacement, first checks that this is the working tab.
- Only six functions write to Stet's `Storage`. One changes the survey, one replaces it, and four keep your place, the chime setting and which tab is working.

They don't say that the yes was to the right question, that Undo puts back the weight that was removed, which of the dialog's buttons erases, or that those six functions save the right thing under the right name. Nor do they cover the browser's own storage API.

## What's only tested

`stet test --scripts` runs the tests, which cover the unmarked rules and the example above. The proofs also rely on these jobs, which are only tested:

- **The page has to pass on what you did.** It reads your figures and counts, picks the fish and the grade, and calls an entry confirmed only when you've said yes. changes.tests takes random steps in two tabs, and checks the saved survey after each.
- **It has to show the answers.** That means each question, warning, figure and CSV file, including a class's sum over its grades, the mean length and the hourly rate. Tests compare them with examples that were worked out by hand, and with rules/by_hand.tests, a slow version that shares none of their arithmetic.
- **It has to work out a typical weight,** which the queries and the guess use.
- **It has to accept every sound backup, and let just one tab work.** tabs.tests opens, closes and reloads tabs at random, and test/tabs.mjs has Chromium leave, crash and use plain http.

Tests also type random keys at each kind of question and after a refusal in every field, press every link and button that has text during a query, and check at 13 widths that nothing in the top bar overlaps. Nobody has listened to the chimes, and the printout has only been seen on a screen.

## The code

In site/src, rules/ has the rules, with no vars or views. state/ has what's saved and where you are, and views/ has the screens. For the board, start at views/fish_entry.stet. For the order in which keys are handled, read views/typing_on.stet.

A file's tests are beside it. Those that span several files are in site/src itself and in typing_on/, and deck.tests has the steps that they share.

The page uses Stet's look, icons, data_table, dialog, toasts, tabs, tooltips, shortcuts and the file button from uploads. Its charts are plain SVG, since this copy of Stet has no part for them. It leaves these parts:

- data_table's grid has no place for a query in a cell.
- extra/undo would erase a confirmed fish, and free its envelope.
- shortcuts' Listener leaves a field its letters, but Y has to answer from the envelope's.
- The router's hold_before_leaving would also ask at Back and at a reload.
- menus and combobox take more presses with wet gloves than a button or a select does, and the choices are few.
