# Reviews

## 2027-01-08, at 988ea6f

Two bugs were found. Neither breaks a proved rule.

### Bugs

**1. Typing on can answer a question, and so save a wrong envelope or confirm an odd fish.**

Each input starts from a new survey with haul 1, at the board for haddock.

| Weigh | To raise the question | Then type on | What the page did |
|-|-|-|-|
| every fish | `30` Enter `250` Enter, for the ear bone request | `31` Enter Tab `29` Enter | Saved "Its ear bone is in envelope 29", with no further chime |
| every fish | The same | `31` Tab `280` Tab Tab Enter | Saved the ear bone as being in envelope 1 |
| every fish | `30` Enter `600` Enter, which is queried as heavy | `31` Enter Tab Enter | Recorded 600 g as confirmed heavy |
| only aged fish | `3*12` Enter, which is queried as short | `31` Enter Tab Enter, or `31` Tab Tab Enter | Recorded twelve fish of 3 cm as confirmed short |

The question should still be open each time, with nothing saved. README.md says "Typing on doesn't answer, with Enter or with Tab, so a fast typist can't skip a question", and gives no exception. Each input has one stray key, and without it the question does stay open. The harm is an envelope on record that has no ear bone in it, but counts toward the target, or a slip that's locked and can only be struck out fish by fish.

**2. In a German, Spanish, Dutch or Danish browser, a basket that's weighed to the gram is refused, with a comma or a point.**

With the browser's language and locale set to de-DE, es-ES, nl-NL or da-DK, go to Weigh baskets and enter `24,855`, and then `24.855`.

One of them should add a basket of 24.855 kg, since the field says that it takes three decimals, and it does take `24,85` and `0,250`. Both are refused, with "A basket may weigh from 0.001 to 100,000 kg with three decimals at most. Type no thousands separator." So are `1,250` and `1.250` in German. `24,8550` is taken, though it has four decimals, and nothing tells her so. In French only the point is taken.

### For the owner to decide

Each of these was seen, and may be deliberate.

- **Typing on after striking out a fish restores it.** Under "only aged fish", with the ear bone target at 0, enter `30`, click Strike out fish 1, and type `31` Enter. The focus is still on that button, so fish 1 counts again and the 31 isn't recorded, with no chime. Should the focus go back to the length, as it does after choosing a grade?
- **Two tabs over plain http lose fish without warning,** as README.md says. When both pressed Enter at the same moment, 10 of 20 fish were kept. Should the page itself say when it has no lock?
- **Back or a reload drops a queried pile unasked,** as README.md says of a fish. That can now be 30 fish.
- **Correcting a pile's length has every fish weighed.** Under "only aged fish", enter `30*5`, and correct fish 5 to 1 to 31 cm before answering. It asks for five weights to get two ear bones, where `31*5` asks for two.
- **A pile's other fish aren't asked if an aged one is then struck out,** as README.md says. After `30*5`, two ear bones and striking out fish 1, the class stays one short with three fish to hand.
- **A correction's questions can be silent.** Its query doesn't chime, nor does the ear bone request that it raises for a weighed fish. The weight question that it raises does.
- **Choosing a grade during a query takes the focus from it.** Y then withdraws the query and leaves `3*12y` in the field.

### What was tried

All of it was in Chromium, on the built page, with real key presses, clicks and simulated taps. Nothing else went wrong.

- **Piles:** 22 spellings of a length, alone and with a count, and 9 of a count, in four languages. The × button, and a count under "every fish" and in a correction.
- **Proved rules:** 1,300 random steps of piles, answers, corrections, strikings out and reloads. Counts were exact, no envelope was shared, no confirmed figure changed, no fish was left in line, and the numbers file matched a separate calculation.
- **Doing things twice:** double clicks and taps on answers, a double click on Remove basket, keys sent in a burst, and saving a dialog again after a refusal or a query.
- **Saved work:** killing the browser, opening offline, a second tab, filling the storage and backing up what wasn't saved, and backups that were cut short or repeated an envelope or an id.
- **Size:** 32,000 fish in 200 hauls with 40 species. The numbers file took 3.5 s, and all else under a second. The largest and smallest figures that the fields allow.
- **Text and layout:** quotes, formulas and broken Unicode in a haul's details, and the top bar at every seventh width from 280 to 1,400 pixels, with a long name.

## 2027-01-08, at f3955fd

This looked where the review above didn't. The code hasn't changed since, so its two bugs stand. One more was found, with two ways in. It breaks no proved rule.

### Bug

**Typing on can save a wrong envelope with no stray key.**

Each input starts from a new survey with haul 1, at the board for haddock, under "every fish".

| To raise the ear bone request | Then | Then type on | What the page did |
|-|-|-|-|
| `30` Tab `250` Enter | Click the grade Large | `31` Tab `280` Enter | Saved fish 1's ear bone as being in envelope 280 |
| `30` Enter `250` Enter, Tab `1001` Enter, and `30` Enter `250` Enter | Tab `1001` Enter, which is refused as fish 1's | `31` Enter | Saved fish 2's ear bone as being in envelope 100131, and suggested 100132 for the next |

The request should still be open each time, with nothing saved, since README.md says "Typing on doesn't answer, with Enter or with Tab". The wrong envelope was saved with no further chime, and the fish that she typed wasn't recorded. It's the rule that bug 1 above breaks, but every one of that bug's inputs has a stray Tab, and these have none.

### For the owner to decide

Each of these was seen, and may be deliberate. The first two matter most.

- **Typing on after a correction strikes out the corrected fish.** With the ear bone target at 0, weigh baskets of 2.5 kg (the sample) and 22.5 kg, and enter ten fish of 30 cm and 250 g. Correct fish 10 to 260 g, press Enter, and type `31` Tab `280` Enter. Fish 10 is struck out and the new one isn't recorded, with no chime. The estimate is 90 where she means 110, and the haul's summary says "Weights agree". The focus had gone back to the Correct button, as is usual after a dialog. Should it go to the length? Other buttons do likewise: after choosing Cod, those keys open Whiting, and after saving Details, two such fish add a haul 2 at station "31".
- **No basket weight is ever queried.** Enter baskets of 1 kg (the sample) and `2485`, a slip for 24.85, and four haddock of 30 cm. The estimate is 9,944 fish and not 103, with no chime or warning, and "Weights agree". SPEC.md says that the form "questions unlikely measurements", and README.md doesn't say that baskets are left out.
- **A basket that's typed but not added is dropped unasked** on going to Measure fish, and so is missing from the estimate. README.md says that only of a half-typed fish.
- **Typing on after a refused pile can record a pile.** Under "only aged fish", with the target at 0, `30*` Enter chimes. The next length, `24` Enter, then records 24 fish of 30 cm with no chime.
- **Y and N can stop answering.** They do nothing after she corrects the length of the fish whose request is open, or saves Details during a query, since the focus isn't given back to the question. On a Russian or Greek layout the key that's marked Y never answers.
- **Two copies of the page on one host share one survey.** A survey that's begun at /a/ is the one that opens at /b/, so starting a new one in a practice copy would erase the real one. README.md doesn't say so.
- **The page doesn't open from a file,** such as a copy on a memory stick. It says "Put it on a web server". Is that what SPEC.md means by "no server"?
- **On paper,** Envelopes gives only the 25 rows that are showing, of the example's 85. The estimate's chart has no key to its colors unless backgrounds are printed.

### What was tried

All of it was in Chromium, on the released site, with real key presses and clicks. Selects, dates and times were mostly set by script. Nothing else went wrong.

- **Proved rules, across hauls and changes of protocol:** 737 random steps, with 391 weighed fish, 49 baskets and 24 moved envelopes. The class width, target, scope and tolerance changed along the way, and most weights were at the tolerance's edge. Every query and request, 35 tables of estimates and the fish file matched a separate calculation.
- **Older versions:** surveys and backups from 1915793, 8381f1b and 4ffdd30 opened whole, the surveys with a request waiting. Going back to the later two and forward again lost nothing, nor did a new version opened beside an old tab that had a query.
- **Opening it:** offline from a folder, from index.html and at another screen. With storage blocked, a damaged saved survey, a frozen tab and a duplicated one.
- **A slow device:** typing ahead with the processor slowed 20 times, and 6 times with 5,000 fish on one sheet. No key was lost, and a fish took under a second.
- **Hauls and protocol:** positions, depths and coefficients in five locales, odd and half-typed dates, a new species, and changing several fields around a refusal. In German, a latitude of 57,512 is refused as in bug 2 above, but that field says what to type.
- **The rest:** printing to PDF, the search under Envelopes and a correction from it, Undo of a basket, and questions on a phone, upright and sideways.
