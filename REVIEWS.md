# Reviews

## 2027-01-08, of 628d61d

**Tried,** in Chromium with real keys and clicks: merging (locked, in no chart, blocked, double clicks, small screens, Undo), some 40 ways to enter and correct a name, two tabs, damaged files, replacing a desk and getting it back, the SVG and CSV with odd names, and patterned maps. On 70 drawn desks, the flags, 202 attempts to merge and 122 applied suggestions agreed with a model written apart from the code. A desk of 100 charts took 5.5 s to load and search. No proved rule was broken, and no merge went wrong.

### Bugs, worst first

1. **Escape doesn't drop a name while the list under Subjects is open, and Done then takes a subject out of the chart.**
   - Input: on the sample, edit “Europe’s power grid”, click France in Subjects, replace the text with `Ind`, press Escape, and click Done.
   - Right: the chart keeps France. README.md says "Escape drops a name that hasn't been entered", and it does for `Xyz`, which opens no list.
   - Seen: Escape only closes the list. Done puts a new subject, Ind, in France's place, and the card goes from one clash to "No clashes". If you erase the name and then press Escape and Done, France and its four ticks are removed. There's no message either way. A second Escape would have brought France back, and Undo does.
2. **"The fewest possible" is said of a suggestion that another in the same list beats.**
   - Input: standard settings. The Lines chart “Prices” has Gas (Gold, locked), Coal (Sand), Wind (Sky) and Oil (Olive, locked). Two bar charts each have Coal and Oil.
   - Right: two of the three clashes can be cleared by disturbing 1 chart, with Wind to Navy. SPEC.md asks for the fewest charts.
   - Seen: the main suggestion is "Clear 2 of the 3 at once", Coal to Navy, "Disturbs 3 charts, the fewest possible". Applying "Gas and Wind", below it, also leaves one clash, and disturbs 1 chart. The figure is the fewest only for the two clashes that the page picked, and it doesn't say which those are. With drawn settings, 11 of 61 such partial suggestions had a cheaper rival that cleared as many.
3. **An inch mark stops commas from parting names.**
   - Input: type or paste `12" vinyl, CDs, Tapes` in Subjects, and press Enter.
   - Right: three subjects. README.md says that a comma enters a name, unless quotes are "around a whole name".
   - Seen: one subject with that whole text as its name. Pasting `7" singles, 12" albums, CDs` gives two.
4. **Leaving the name field doesn't always bring the merge offer.**
   - Input: rename UK to `Britain` and press Enter, so that the offer shows. Press Backspace, type `n`, and press Tab.
   - Right: the offer shows again, as README.md says it does when you leave the field.
   - Seen: no offer and no message, with Britain in the field. Enter or Done is still needed.
5. **Open takes a name that the page calls blank.**
   - Input: a desk file in which a subject's name is just U+200B, a zero-width space.
   - Right: it's refused. README.md says "Open refuses a file with a name that the page wouldn't take", and renaming to this gives "A subject needs a name."
   - Seen: it opens, and the legend has a subject with no visible name.

### For the owner to decide

These may be deliberate, but each was tried and could hurt.

1. **Should a merge warn that the old subject is locked?** Merging UK (Teal, locked) into Britain (Navy) turns UK's places Navy and leaves nothing locked. Neither the offer nor the message mentions the lock.
2. **Should the page say when a search gave up and found nothing?** It then offers a pattern, as if color couldn't clear the clash. That hid a recoloring of just 2 charts for 2 of 24,664 clashes on drawn desks of a dozen charts. One is subjects 32 and 37 of the tests' `busy_desk(5394, subjects: 38)`, once its uncharted subjects are forgotten.
3. **Should a merge make room?** (README.md asks this too.) Of 202 merges of random pairs on a dozen charts, 157 were refused, because a chart had both or the color was taken.
4. **Should Undo take away the merge's message?** It goes on saying that UK was merged, and listing charts to redraw.
5. **Should one Backspace too many cost a subject its ticks?** In the sample's “Europe’s power grid”, click France, press Backspace seven times and enter `Belgium`. The seventh removes France, so Belgium touches nothing, and the card says "No clashes".
6. **Should one tick replace a map's set-aside ticks?** Switch that chart to Stacked bars and tick Britain and France. It's a map again, with the stack's pairs, and France no longer touches Germany or Italy.
7. **Should correcting a locked name in Subjects keep its color?** Correcting Frnace (Plum, locked) to France gave an unlocked Navy France with no message, and Frnace stayed on the desk.
8. **Should more kinds of quoting keep a name whole?** `“Korea, South”` in curly quotes makes two subjects, and so does a spreadsheet's quoted cell with a line break in it. Each half keeps a stray quote.

## 2027-01-08, of f38e167

The code is as it was for the review above, so its bugs and questions stand, and aren't repeated.

**Tried,** on the released page in Chromium, where that review didn't look: House colors, dragging by mouse and touch, reordering, suggestions' previews, Undo from each kind of control, double clicks, switching tabs in mid-entry, the key's table, dates and other scripts in the exports, full or unreadable storage, and where flags fall for 2 to 8 subjects in bars, areas, donuts and maps. A brute-force model agreed with the page on 263 entries whose color was taken, 229 drops of a taken color, and the patterns offered for 1,082 clashes and 262 sets of them, ties included. A dozen charts of 6 to 8 subjects took under a second to search, at strictnesses from 10 to 25. No proved rule was broken.

### Bugs, worst first

1. **Switching tabs in the middle of a correction removes the subject and its ticks, which hides a clash.**
   - Input: on the sample, edit “Europe’s power grid”, click France in Subjects, and erase its six letters. Go to another browser tab, as you would to copy the new name. Come back, paste `Belgium` and press Enter.
   - Right: Belgium has France's four ticks, as it does without the switch. README.md says that the name that replaces a corrected one takes over its ticks. It also says that leaving the field enters a name, but the cursor is still there on your return.
   - Seen: France is removed at the switch, with no message. Belgium touches nothing, and the card says "No clashes", though Belgium is Sky, which was flagged beside Germany. In the same way, typing `Liech`, switching, and typing `tenstein` makes two subjects.
2. **The CSV leaves a date unguarded if its month is a word.**
   - Input: give a chart the subjects `Mar-24, Jan 2025, 1 May, £5, 10-19`, and export the spreadsheet.
   - Right: each has a ' before it. README.md promises one "before a name that would be taken for a formula, a date or another number".
   - Seen: only `10-19` has one. `£5` has none, though `$10` gets one. There's no Excel here to open the file in, but `stet doc csv -v` says that even MAR12, written so, is read as a date.
3. **In a map's preview, one flag can hide another.**
   - Input: standard settings, and a map of Britain (Gold), Ireland (Teal), Spain (Navy), France (Sky), Italy (Red), Austria (Olive), Germany (Sand) and Portugal (Plum), in that order. Tick only Britain and France, and Portugal and Spain.
   - Right: two flags show, since SPEC.md has the previews flag each pair that looks alike.
   - Seen: flag 2 covers flag 1, so one flag sits where all four colors meet. The list under the preview has both. Flags can partly cover each other in maps of five to seven subjects too.
4. **Escape doesn't wholly cancel a drag.**
   - Input: on the sample, drag Sand over Wind in a legend, press Escape, and let go.
   - Right: nothing happens. The hint for a held color says "Escape puts it back".
   - Seen: no color changes, but Wind's dialog opens, as does that of any other subject that you let go over.

### For the owner to decide

1. **Should commas part names in a pasted column?** Three lines, `Under $25,000`, `$25,000 to $50,000` and `Over $50,000`, make five subjects, among them `000` and `000 to $50`, with no message. That's README.md's rule, but income bands are ordinary subjects.
2. **Should backing out of Add a chart leave Undo and Redo alone?** Undo a change, click Add a chart, and press Escape. The desk is the same, but Redo is lost, and Undo now puts an empty “Untitled chart” on the board.
3. **Should the key tell apart charts with the same headline, or none?** Two untitled charts gave `Untitled chart: Gas dashed` and `Untitled chart: Wind dotted`, so a reader can't tell which pattern goes where.
4. **Should Restore the defaults ask first?** It replaces the paper's own palette with no question or message, and also ticks any views that were turned off on the Charts screen. Undo brings them back, until a reload.
5. **Should Open refuse a field that it doesn't know?** A hand-edited file with `border` for `borders` opens with no ticks in that map, and goes from one clash to "Ready to print".
