# Reviews

## 2027-01-08, at 988ea6f

Two bugs were found. Neither breaks a proved rule.

### Bugs

**1. Typing on can answer a question, and so save a wrong envelope or confirm an odd fish.**

Each input starts from a new survey with haul 1, at the board for haddock.

| Weigh | To raise the question | Then type on | What the page did |
|-|-|-|-|
| every fish | `30` Enter `250` Enter, for the ear bone request | `31` Enter Tab `29` Enter | Saved "Its ear bone is in envelope 29", with no further chime |
| every fish | The same | `31` Tab `280` Tab Tab Enter | Saved the ear bone as being in envelope 1 |
| every fish | `30` Enter `600` Enter, which is queried as heavy | `31` Enter Tab Enter | Recorded 600 g as confirmed heavy |
| only aged fish | `3*12` Enter, which is queried as short | `31` Enter Tab Enter, or `31` Tab Tab Enter | Recorded twelve fish of 3 cm as confirmed short |

The question should still be open each time, with nothing saved. README.md says "Typing on doesn't answer, with Enter or with Tab, so a fast typist can't skip a question", and gives no exception. Each input has one stray key, and without it the question does stay open. The harm is an envelope on record that has no ear bone in it, but counts toward the target, or a slip that's locked and can only be struck out fish by fish.

**2. In a German, Spanish, Dutch or Danish browser, a basket that's weighed to the gram is refused, with a comma or a point.**

With the browser's language and locale set to de-DE, es-ES, nl-NL or da-DK, go to Weigh baskets and enter `24,855`, and then `24.855`.

One of them should add a basket of 24.855 kg, since the field says that it takes three decimals, and it does take `24,85` and `0,250`. Both are refused, with "A basket may weigh from 0.001 to 100,000 kg with three decimals at most. Type no thousands separator." So are `1,250` and `1.250` in German. `24,8550` is taken, though it has four decimals, and nothing tells her so. In French only the point is taken.

### For the owner to decide

Each of these was seen, and may be deliberate.

- **Typing on after striking out a fish restores it.** Under "only aged fish", with the ear bone target at 0, enter `30`, click Strike out fish 1, and type `31` Enter. The focus is still on that button, so fish 1 counts again and the 31 isn't recorded, with no chime. Should the focus go back to the length, as it does after choosing a grade?
- **Two tabs over plain http lose fish without warning,** as README.md says. When both pressed Enter at the same moment, 10 of 20 fish were kept. Should the page itself say when it has no lock?
- **Back or a reload drops a queried pile unasked,** as README.md says of a fish. That can now be 30 fish.
- **Correcting a pile's length has every fish weighed.** Under "only aged fish", enter `30*5`, and correct fish 5 to 1 to 31 cm before answering. It asks for five weights to get two ear bones, where `31*5` asks for two.
- **A pile's other fish aren't asked if an aged one is then struck out,** as README.md says. After `30*5`, two ear bones and striking out fish 1, the class stays one short with three fish to hand.
- **A correction's questions can be silent.** Its query doesn't chime, nor does the ear bone request that it raises for a weighed fish. The weight question that it raises does.
- **Choosing a grade during a query takes the focus from it.** Y then withdraws the query and leaves `3*12y` in the field.

### What was tried

All of it was in Chromium, on the built page, with real key presses, clicks and simulated taps. Nothing else went wrong.

- **Piles:** 22 spellings of a length, alone and with a count, and 9 of a count, in four languages. The × button, and a count under "every fish" and in a correction.
- **Proved rules:** 1,300 random steps of piles, answers, corrections, strikings out and reloads. Counts were exact, no envelope was shared, no confirmed figure changed, no fish was left in line, and the numbers file matched a separate calculation.
- **Doing things twice:** double clicks and taps on answers, a double click on Remove basket, keys sent in a burst, and saving a dialog again after a refusal or a query.
- **Saved work:** killing the browser, opening offline, a second tab, filling the storage and backing up what wasn't saved, and backups that were cut short or repeated an envelope or an id.
- **Size:** 32,000 fish in 200 hauls with 40 species. The numbers file took 3.5 s, and all else under a second. The largest and smallest figures that the fields allow.
- **Text and layout:** quotes, formulas and broken Unicode in a haul's details, and the top bar at every seventh width from 280 to 1,400 pixels, with a long name.
