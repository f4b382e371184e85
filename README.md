# One Color per Subject

This page is for a newspaper's graphics editor, who has a dozen charts and eight house colors. It gives each country, party or industry one color across all the charts. It flags neighbors that readers couldn't tell apart in color, in gray print or with color blindness, and it suggests the recoloring that disturbs the fewest charts.

It runs in the browser, with no server. To start it, run this command in the project's folder, and open http://127.0.0.1:8080.

    stet run --watch

## Getting a desk ready to print

Your charts and their colors make up a *desk*, and the first visit shows a sample one. Two neighbors that look alike are a *clash*.

1. Look at the list of suggestions, which says "5 clashes to clear". Point at "Clear all 5 at once" to preview it on the charts.
2. Click its **Apply**. Spain becomes Navy, Germany and Wind become Teal, Britain and Japan become Gold, France becomes Red, India and SNP become Plum, and Italy and Independents become Sky. The page now says "Ready to print".
3. Open **Desk key**, and click **Copy as text**. You get all 25 subjects, of which the first and the last are shown here:

```
Britain: Gold #f0b429
…
Wind: Teal #1d9a94

0 clashes left. Checked for Color, Gray print, Green-blind, Red-blind and Blue-blind.
```

For your own charts, choose **New** and then **Empty desk**. Click **Add a chart**, and type or paste its subjects. Its layout and their order say which ones touch, or you can tick the pairs yourself.

To color by hand, drag a color onto a subject, or click one and then the other. Click a subject alone to lock it, rename it or merge it into another. Choose a view, such as Gray print, to see the charts as that reader would, and tick the views that should be checked. **House colors** has the palette and the strictness.

The browser keeps the desk, and **Save** and **Open** move it as a file. Ctrl+Z or ⌘Z undoes a change, in a dialog too, unless you're in a text field.

## What is proved, and what is only tested

It's proved that a subject has one color, that no chart has a color twice, that no suggestion moves a locked color, and that every clash is flagged and nothing else is. Before a suggestion is offered, the page checks that it clears the clashes that it's for, and creates no new one.

It's only tested that a suggestion disturbs the fewest charts, and that a typed name is read as you meant it. So is all that the page draws and does, including its previews, messages, exported files, undo and saving. The proofs take as given how far apart two colors look, which places touch in each layout and which names are the same, and those too are only tested.

## The rules

Each rule is marked with how it's kept.

- **Proved** means that it holds for every desk.
- **Checked** means that a search proposes a change, and on every call a proved check throws it out if it breaks the rule.
- **Tested** means that it was only tried, on examples and often on random desks.

### Subjects and colors

- A subject has exactly one color across all charts, and two subjects share a color only if they never appear in the same chart. So a chart has at most eight subjects. The eight house colors all differ, and no two subjects have the same name, ignoring case. A saved desk that breaks any of this is refused. **Proved.**
- A subject's name has 1 to 40 characters and isn't blank, and each house color has a name of its own. Adding and renaming keep this. **Proved,** though for subjects the proof counts only spaces as blank.
- The page won't rename a subject or a color to a name that looks blank or looks like another's, as "Entering names" defines that. The field for a color's name takes 11 characters, though a file's may be longer. **Tested.**
- Neither a suggestion, an entry nor coloring by hand changes a locked subject's color. **Proved.**
- A lock ties a subject to a place in the palette, so editing that house color still changes how it looks. A subject is forgotten when it leaves its last chart, unless it's locked. **Tested.**
- While you hold a color, each subject shows as locked, taken, clashing or clear, just as it would be, with the subjects that are the cause. **Proved.** You may make a clash by hand. **Tested.**

### Clashes

- Two colors look alike in a view if they're less than 10 apart by CIEDE2000, which you can set from 3 to 25. Gray print is luminance, and color blindness is Machado's 2009 model at full severity. The page stays light in dark mode, since the colors are judged for paper. **Tested,** the distances against published data.
- A chart flags the neighbors that look alike in a ticked view and have the same pattern there, and no others. Each flag names its views. The desk counts a pair once, while any chart flags it. **Proved.**
- The layout, the order and the ticks decide which subjects touch, and a map's ticks are set aside while it has another layout. **Tested.**
- In a preview of Lines, the lines are braided, so that no flag covers another, whatever the settings. **Tested.**

### Suggested recolorings

A chart is *disturbed* if any of its subjects changes color. A recoloring is *safe* if it keeps the first two rules here.

- It creates no new clash in any ticked view. A clash is new if that pair didn't already look alike in that view. **Checked,** when it's suggested and again when it's applied.
- It leaves no clash closer, in any ticked view where the pair still looks alike. Distances are compared unrounded, so going from 5.96 to 5.20 is refused. **Checked,** in the same way.
- It clears the pairs that it's for, or gives the color that you wanted. **Checked.** Its lists of the charts that it disturbs and the flagged pairs that it clears are exact. **Proved.**
- It disturbs the fewest charts that a safe recoloring can, and moving fewer subjects settles a tie. If the search stopped early, the page says "the fewest found" in place of "the fewest possible". **Tested,** against slower searches on some 1,000 desks.
- The list has a recoloring for each flagged pair that has one. Above those is one that clears them all, or else at least as many as trying them in turn does, if that's two or more. No way to clear that many or more, whichever those are, disturbs fewer charts. **Tested.**
- Even if the search stopped early, no recoloring for one clash clears as many as the one for several by disturbing fewer charts. **Checked.** That those it's checked against are the ones in the list is **tested.**

### Patterns

- In each chart, a subject is plain, striped or dotted, even if it's locked. You set that in the chart's editor. In Lines, striped is drawn and called dashed. The subject keeps its one color, and two subjects in a chart still can't share one. **Tested.**
- A card names the pairs that rely on a pattern. It marks a pattern "not needed" if making that subject plain would flag no pair there that isn't flagged now. So if one of two lookalikes is dashed and the other dotted, both are marked. **Proved.** Such a pattern stays until you remove it. **Tested.**
- Color comes first. A recoloring is safe as if every subject were plain. **Checked.** It changes no pattern. **Proved.** Suggested colors, room and first colors are the same whatever the patterns. **Tested.**
- A clash for which no recoloring is found gets a pattern suggestion, which may change patterns that you set. If two or more clashes have no recoloring, one more suggestion clears them all, if patterns can. If a clash has no pattern suggestion either, the page says that neither colors nor patterns can clear it. **Tested.**
- A pattern suggestion changes only patterns, and its count of the clashes cleared is exact, including any that it happens to clear. **Proved.** It clears its pairs in every chart. **Checked.** It flags no pair in a chart where it wasn't flagged. **Checked,** when it's suggested and again when it's applied.
- It makes the changes that it lists, and they're the fewest possible. This search has no limit, and misses none. Ties go to the fewest locked subjects, each counted once for each chart in which its pattern would change. Then they go to names earlier in the alphabet, ignoring case and accents, and with 2 before 10. After that, the earliest name is plain rather than striped, and striped rather than dotted, and so on for the next. **Tested.**
- Patterns outlast reordering, renaming, a change of layout, a reload, and Save and Open. A desk or a file that lists no patterns opens all plain. **Tested.**
- Previews and legends show each chart's patterns. In a map, a patterned subject's letters are on a plain patch of its color. **Tested.** That the patterns are easy to tell apart, and the letters easy to read, is judged by eye.

### Entering names

An *entry* is typing, pasting, choosing or correcting names in a chart's Subjects field. These rules turn it into a list of names, and they're all **tested.**

- Enter enters the name that's in the field, and so does a comma, or moving to something else on the page. **Done** stays at the top of the editor, clear of any messages.
- A name means the subject that it looks like, which keeps its spelling. That ignores case, invisible characters, spaces around it, the kind or number of spaces between its words, and the kind of apostrophe, hyphen or dash. Any other name is a new subject's, as it is if an accent differs. This goes for a typed name, a pasted one, the last of a list, and a correction.
- If line breaks or tabs part pasted text into two or more cells that aren't blank, each is one name, with its commas and semicolons. Text on either side of the cursor joins the first cell or the last. A tab stays in a cell that's wholly in quotes. In any other paste, and in typing, commas and semicolons part names.
- Straight double quotes around a whole name keep its commas and semicolons, and aren't part of it. Inside them, a quote is written twice, as a spreadsheet does it. If a saved desk has a subject that kept its quotes, and none without them, they still mean that subject.
- The list under the field offers the desk's subjects that contain the text and aren't in the chart. You get one in place of your text only by choosing it, with a click, or with the arrow keys and then Enter. Above them is the name that you typed, marked if it's new or already in the chart.
- Whenever a row is highlighted, it's what Enter will enter. Pointing at a row only underlines it, which is judged by eye. In an empty field, the list opens with no row highlighted, and Enter adds nothing until you move to one.
- Clicking a name puts it in the field to be corrected, with any quotes that it needs, and the new name takes its place. In an empty field, Backspace starts correcting the last name, but during a correction it does nothing there.
- If the name that's entered is already in the chart, or is turned away, a name that was being corrected comes back.
- To remove a subject, use its ×, or erase its name and enter nothing. Erasing it and then pasting a list with no newcomer in it removes it too.
- Text that you haven't entered changes nothing on the desk. Going to another tab or window enters nothing and removes nobody, and the text and the correction wait. The tests play such a visit by sending the events that Chromium does.
- One Escape drops the text and closes the list. A name that was being corrected comes back as it was, and the editor stays open. With no text and no correction, Escape closes the list if it's open, and otherwise the editor.

### Changing a chart to match its names

- The chart then has only subjects on that list, ignoring case, and has them in order. Any that's left out is reported as turned away. Other charts keep their subjects, and nobody is renamed, locked or unlocked. **Proved.**
- A subject that was there is never turned away. A newcomer is turned away only if its name is blank or too long, another named subject has its color, or the chart is full. **Proved.**
- An entry changes nothing unless someone joins. **Proved.**
- Ticks and patterns stay with their subjects or leave with them, and a newcomer is plain. But if just one subject leaves, as in a correction, the first newcomer that isn't turned away takes over its pattern and its ticks, even any that are set aside. If it's in the old name's place, the same places touch, in any layout. **Proved.**
- A name that's new to the desk gets its first color last: the free one that clashes least with its neighbors, by any ticks that it took over. **Tested.**

### Making room

If a newcomer's color is taken in the chart, the page *makes room* by a recoloring, and says what changed.

- No color moves unless two of the named subjects have the same one. So a newcomer whose color is free just joins, even if it's then flagged. **Proved.**
- The recoloring is safe for the pairs that touch once the newcomer is in its place, with any ticks that it took over. So two new neighbors look alike in a view only if their colors already did, and are no closer there. A subject that's new to the desk had no color before, and isn't covered. **Checked.**
- If the newcomer touches the subject whose color it shared, those two end up distinct in every ticked view, even if that disturbs more charts. Only if no such recoloring is found are they left looking alike, and the message then says so and names both. **Tested.**
- Within those rules, the recoloring disturbs the fewest other charts. Among those that do, one that clears the newcomer of all its neighbors comes first, and then one that moves fewer subjects. **Tested.**
- Room is found where there is some. Otherwise the subject is turned away, and no color changes on its account. **Tested.**
- Names that are entered together get one recoloring and one message, judged against the colors from before the entry. A color counts as taken if an earlier name brings it. If there's no room for them all, those with free colors join, and the others are tried in order. **Tested.**

### Merging two subjects

- Renaming UK to another subject's name, such as Britain, changes nothing, and offers **Merge into Britain**. Names match as they do in Subjects, quotes included. The offer shows once you press Enter or Done or leave the field, and goes when you change the text. Only its button merges. **Tested.**
- A merge happens in all of UK's charts, or in none. Britain then has UK's place, pattern and ticks in each, even ticks that are set aside, so the same places touch. Britain keeps its spelling, color and lock. UK leaves the desk, even if it's locked, and nothing else changes. So no color moves, and neighbors that then look alike are flagged as usual. **Proved.**
- It's refused just if a chart has both, or if another subject has Britain's color in one of UK's charts, and then nothing changes. **Proved.** In place of the button, the page names each such chart, and any such subject. **Tested.**
- The list of the charts that changed is exact, and in the board's order. **Proved.** The dialog closes, and a message gives that list and both names. It stays until you dismiss it, since it says what to redraw. The merge is one step to undo. **Tested.**
- If another tab has just renamed or removed either subject, the button changes nothing, and the page says so. **Tested.**

### Files, and replacing a desk

- Open refuses a file that breaks a proved rule about names, and takes any other desk as it is. **Proved.** The desk that the browser keeps isn't held to the rule on blank and long names or on colors' names, so Save warns if its file won't open. **Tested.**
- **Empty desk,** **Sample desk** and **Open** replace a desk that has work on it only if it's the very one that you agreed to lose. Patterns count as work. They don't ask if the desk wouldn't change, or if it's the untouched sample or bare, with no charts, no subjects and the standard house settings. **Proved.** That the buttons pass on your answer, and that a refused file asks nothing, is **tested.**
- You can replace the desk, save it as a file and then replace it, or cancel, as Escape does. Empty desk keeps the house settings. Undo brings a replaced desk back, until a reload or a change in another tab. **Tested.**
- The question counts all the desk's charts, even those that the next desk has too, and any subjects that are in no chart. It says whether the house colors will change, or else the strictness or the ticked views. **Tested.**
- The desk stays, and so does the question, if another tab has changed the desk since the question was drawn, or if the file that was just saved won't open. **Tested.**

### The key

The key can be exported as an SVG sheet, a CSV file or text.

- The lists that the exports are written from have each subject once, with its color, and every pattern, even one that isn't needed. Among the patterns, those for the text and the sheet have no plain subject. **Proved.** Writing them out, with the hex digits, is **tested.**
- After the colors, the text and the sheet list each chart that has patterns, in the board's order, with its subjects in the chart's order. They end by saying how many clashes are left. The sheet squeezes any name that's too wide, judging by Helvetica's letters. **Tested.**
- The CSV is a plain table for Excel, whose last column is always Patterns. It starts with a byte-order mark. It has a ' before a name that would be taken for a formula, and before some that would be taken for a date or another number, such as `10-19` and `$10`. **Tested.**

## Limits

**In general**

- Stet's pages are experimental, and this one has been tried only in Chromium.
- The views are approximations, and know nothing of a particular press or reader.
- Unicode's rule for comparing names is taken on trust.
- That entries, merges and searches finish without an internal error is only tested. Such an error drops the change, and leaves the desk as it was.

**Searching**

- The search for a recoloring stops after 6,000 steps. If it had found nothing by then, the page doesn't say that it stopped, and acts as if color couldn't clear the clash. That hid a fix for 2 of some 25,000 clashes on busy desks, such as that of subjects 32 and 37 on the tests' `busy_desk(5394, subjects: 38)`, once its uncharted subjects are forgotten. The message about making room never says that its search stopped.
- A suggestion for some of the clashes may not clear the most that can be cleared together.

**Entering names**

- Outside pasted cells, a lone straight quote, such as an inch mark, stops commas and semicolons from parting names until the next one. So `12" vinyl, CDs, Tapes` is one subject. Enter such a name by itself.
- Outside pasted cells, curly quotes don't keep a name whole. So `“Korea, South”` makes two subjects, each with a stray quote.
- A pasted line break always ends a name. So a comma list that runs over two lines becomes two names, and so does a spreadsheet's quoted cell that has a line break in it, each half with a stray quote.
- Left in an emptied correction moves to the names' × buttons. That counts as entering nothing, so it removes the subject and its ticks.
- A corrected name takes over neither the old color nor its lock, and there's no message. If the old subject was locked, it stays on the desk and in the key. To keep both, rename the subject in its dialog.
- Only Subjects waits through a visit to another tab. A headline, or a name in a subject's dialog, is saved as it stands, and you can go on typing it.
- In an empty field, Down may take two presses to reach the first row.

**Editing**

- Backing out of Add a chart loses Redo, and Undo then puts an empty chart on the board.
- A tick in another layout replaces a map's set-aside ticks with that layout's pairs.
- Restore the defaults doesn't ask first, and it ticks every view. Undo brings your settings back, until a reload.
- Escape in the middle of a drag changes no color, but letting go over a subject then opens its dialog.

**Merging**

- A merge doesn't make room, since it should move no other subject's color. So on a busy desk it's often refused until you recolor by hand.
- Its offer and its message don't mention the old subject's lock, and the message stays after Undo.
- Leaving the name's field doesn't show the offer if you've changed the text and then changed it back. Press Enter or Done.

**Previews**

- Their figures are made up. Only their colors and what touches mean anything, and two bridges that cross in a map don't count as touching.
- In a map of five or more subjects, one flag can cover part or all of another, but the list under the preview has them all.
- In a map of seven or eight, the patch behind the letters takes most of a disc, so a pattern shows mainly on the bridges.

**Files and exports**

- Open takes a subject whose name has only invisible characters, subjects that only look the same, and house colors whose names differ only by an apostrophe or a dash. It doesn't try to mend a file that it refuses.
- Open passes over a field that it doesn't know. So a hand-edited file with `border` for `borders` opens with no ticks in that map.
- The exports name a chart only by its headline, so they can't tell apart two with the same one, or none.
- The CSV has no ' before a date whose month is a word, such as `Mar-24`, `Jan 2025` or `1 May`, or before `£5`, so Excel may change those.

## The code

The page is written in Stet. `stet test` runs its tests, `stet prove` proves its claims, and `stet release` writes the site to site/dist.

**site/src/rules** has the types, the claims and the searches, with no vars or views. Start with desk.stet and safety.stet.

| For | Read |
|-|-|
| The desk | desk.stet, chart.stet and house.stet hold it, and sample.stet makes the first one. |
| Clashes | clashes.stet finds them, by the colors that vision.stet and lab.stet work out. painting.stet says what a held color would do. |
| Suggestions | advising.stet says which the list has. suggestions.stet finds recolorings, repatterning.stet finds patterns, and remedy.stet holds either kind. |
| The search for a recoloring | puzzle.stet turns a `Goal` into tables, and quota.stet keeps count if only some pairs need clearing. search.stet proposes an answer, and safety.stet decides. |
| Names | spelling.stet says when two count as the same, and why there are three rules for that. quoting.stet finds cells and quotes, and naming.stet says which subject is meant. |
| An entry | roster.stet has its claims, and carries it out. joining.stet plans who joins and the room for them, first_color.stet colors new subjects, and reporting.stet words the messages. |
| Other changes | renaming.stet, merging.stet, replacing.stet and desk_file.stet each make one kind. |
| What's shown | key.stet and sheet.stet write the exports, sketch.stet and texture.stet lay out previews and patterns, and wording.stet has shared phrases. |

**site/src/state** has the saved desk and its history, what's being edited or held, and the task that keeps the suggestions up to date.

**site/src/views** draws the page. In its folder subjects, subjects_field.stet is the Subjects field, and chips_field.stet has all that's assumed of MultiSelect, with the ways round it.

Tests are beside the code that they test. They share desks from rules/helpers.tests and steps from views/steps.tests. The slow models, such as those in fewest.tests and joining.tests, are kept apart from the code that they check, and so are the spec functions.

The page uses Stet's look, data_table, sortable and its dragging, undo, uploads, icons, dialog, toasts, tabs, menus, tooltips, shortcuts and MultiSelect. It leaves out extra/panes, since the board scrolls as one page and its sidebar moves above the charts on a phone, where panes would need a fixed frame.
