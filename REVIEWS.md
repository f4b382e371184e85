# Reviews

## 2027-01-08, of 628d61d

**Tried,** in Chromium with real keys and clicks: merging (locked, in no chart, blocked, double clicks, small screens, Undo), some 40 ways to enter and correct a name, two tabs, damaged files, replacing a desk and getting it back, the SVG and CSV with odd names, and patterned maps. On 70 drawn desks, the flags, 202 attempts to merge and 122 applied suggestions agreed with a model written apart from the code. A desk of 100 charts took 5.5 s to load and search. No proved rule was broken, and no merge went wrong.

### Bugs, worst first

1. **Escape doesn't drop a name while the list under Subjects is open, and Done then takes a subject out of the chart.**
   - Input: on the sample, edit “Europe’s power grid”, click France in Subjects, replace the text with `Ind`, press Escape, and click Done.
   - Right: the chart keeps France. README.md says "Escape drops a name that hasn't been entered", and it does for `Xyz`, which opens no list.
   - Seen: Escape only closes the list. Done puts a new subject, Ind, in France's place, and the card goes from one clash to "No clashes". If you erase the name and then press Escape and Done, France and its four ticks are removed. There's no message either way. A second Escape would have brought France back, and Undo does.
2. **"The fewest possible" is said of a suggestion that another in the same list beats.**
   - Input: standard settings. The Lines chart “Prices” has Gas (Gold, locked), Coal (Sand), Wind (Sky) and Oil (Olive, locked). Two bar charts each have Coal and Oil.
   - Right: two of the three clashes can be cleared by disturbing 1 chart, with Wind to Navy. SPEC.md asks for the fewest charts.
   - Seen: the main suggestion is "Clear 2 of the 3 at once", Coal to Navy, "Disturbs 3 charts, the fewest possible". Applying "Gas and Wind", below it, also leaves one clash, and disturbs 1 chart. The figure is the fewest only for the two clashes that the page picked, and it doesn't say which those are. With drawn settings, 11 of 61 such partial suggestions had a cheaper rival that cleared as many.
3. **An inch mark stops commas from parting names.**
   - Input: type or paste `12" vinyl, CDs, Tapes` in Subjects, and press Enter.
   - Right: three subjects. README.md says that a comma enters a name, unless quotes are "around a whole name".
   - Seen: one subject with that whole text as its name. Pasting `7" singles, 12" albums, CDs` gives two.
4. **Leaving the name field doesn't always bring the merge offer.**
   - Input: rename UK to `Britain` and press Enter, so that the offer shows. Press Backspace, type `n`, and press Tab.
   - Right: the offer shows again, as README.md says it does when you leave the field.
   - Seen: no offer and no message, with Britain in the field. Enter or Done is still needed.
5. **Open takes a name that the page calls blank.**
   - Input: a desk file in which a subject's name is just U+200B, a zero-width space.
   - Right: it's refused. README.md says "Open refuses a file with a name that the page wouldn't take", and renaming to this gives "A subject needs a name."
   - Seen: it opens, and the legend has a subject with no visible name.

### For the owner to decide

These may be deliberate, but each was tried and could hurt.

1. **Should a merge warn that the old subject is locked?** Merging UK (Teal, locked) into Britain (Navy) turns UK's places Navy and leaves nothing locked. Neither the offer nor the message mentions the lock.
2. **Should the page say when a search gave up and found nothing?** It then offers a pattern, as if color couldn't clear the clash. That hid a recoloring of just 2 charts for 2 of 24,664 clashes on drawn desks of a dozen charts. One is subjects 32 and 37 of the tests' `busy_desk(5394, subjects: 38)`, once its uncharted subjects are forgotten.
3. **Should a merge make room?** (README.md asks this too.) Of 202 merges of random pairs on a dozen charts, 157 were refused, because a chart had both or the color was taken.
4. **Should Undo take away the merge's message?** It goes on saying that UK was merged, and listing charts to redraw.
5. **Should one Backspace too many cost a subject its ticks?** In the sample's “Europe’s power grid”, click France, press Backspace seven times and enter `Belgium`. The seventh removes France, so Belgium touches nothing, and the card says "No clashes".
6. **Should one tick replace a map's set-aside ticks?** Switch that chart to Stacked bars and tick Britain and France. It's a map again, with the stack's pairs, and France no longer touches Germany or Italy.
7. **Should correcting a locked name in Subjects keep its color?** Correcting Frnace (Plum, locked) to France gave an unlocked Navy France with no message, and Frnace stayed on the desk.
8. **Should more kinds of quoting keep a name whole?** `“Korea, South”` in curly quotes makes two subjects, and so does a spreadsheet's quoted cell with a line break in it. Each half keeps a stray quote.
