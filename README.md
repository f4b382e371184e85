# One Color per Subject

A page for a newspaper's graphics editor, who has a dozen charts and eight house colors. It gives each country, party or industry one color across all the charts, and flags neighbors that readers couldn't tell apart in color, in gray print or with color blindness.

It runs in the browser with no server. It's written in Stet, whose pages are experimental, and has been tried only in Chromium.

    stet run --watch    # serves it at http://127.0.0.1:8080
    stet test
    stet prove
    stet release        # writes the site to site/dist

## Using it

The first visit shows a sample desk. **New** starts an empty one.

1. **Add a chart,** and type or paste its subjects. Its layout and their order say which ones touch, or you can tick the pairs yourself. **Done** stays at the top of the editor, clear of any messages.
2. **Drag a color onto a subject,** or click one and then the other. While you hold a color, each legend shows where it's clear, where it would clash and where it's taken. Click a subject to lock or rename it, or to merge it into another by giving it that one's name.
3. **Choose a view** to see the previews as that reader would. The ticked views are the ones that are checked.
4. **Apply a suggestion,** for one clash or for all of them. Point at it first to see what it would change. Where color can't clear a clash, it offers dashes, stripes or dots, which you can also set in the chart's editor.
5. **Export the desk key** as an SVG sheet, a CSV file or text, each with any patterns. The sheet and the text end by saying how many clashes are left. The CSV is a plain table.

**House colors** has the palette and the strictness. The desk is kept in the browser, **Save** and **Open** move it as a file, and Ctrl+Z or ⌘Z undoes a change, in a dialog too, unless you're in a text field.

## The rules

**Proved** means that it holds for every desk. **Checked on every call** means that a search proposes a change, and a proved check throws it out if it breaks the rule. **Only tested** means that it was tried on examples and on random desks.

An *entry* is typing, pasting, choosing or correcting names in a chart's Subjects field. If a newcomer's color is taken there, the page *makes room* by recoloring.

| Colors and flags | How it's kept |
|-|-|
| A subject has exactly one color across all charts. | **Proved,** as is that no two subjects have the same name, ignoring case. That a name with other spaces, invisible characters, apostrophes or dashes makes no second subject is **only tested,** and a file or an older desk may have two such. |
| Two subjects share a color only if they never appear in the same chart. | **Proved** of every change, as is that the eight house colors all differ. A saved desk that breaks this rule or the one above is refused. |
| Neighbors that look alike and have the same pattern in a chart are flagged there, and no others. | **Proved,** with the views that each flag names, and the desk counts each pair once. Which pairs rely on a pattern, and which patterns aren't needed, is proved too. |
| A held color is shown as locked, taken, clashing or clear just where it would be. | **Proved,** with the subjects that it names. |

| Suggestions | How it's kept |
|-|-|
| Suggestions leave locked colors alone. | **Proved.** Coloring by hand can't change one either. But a locked subject can be merged into one of another color. |
| A suggested recoloring never creates a new clash in any enabled view, and wouldn't if every subject were plain. | **Checked on every call,** when it's suggested and again when it's applied. |
| No recoloring that the page proposes or makes leaves a clash closer than those two subjects' colors were before. | **Checked on every call,** in each enabled view in which the pair still looks alike. Coloring by hand isn't held to this. |
| A suggested recoloring does what it says. | **Checked on every call** that it clears its pair, or gives the wanted color. Its lists of the charts that it disturbs and the clashes that it clears are **proved** exact. |
| Suggested recolorings disturb the fewest charts, of those that keep these rules. | **Only tested,** against slower searches on some 1,000 desks. One that clears only some of the clashes is compared with every way to clear that many or more, whichever those are. That number comes from trying the clashes in turn, and may not be the most possible. The search has a limit. If it stops early, the page says "the fewest found" in place of "the fewest possible". If it had found nothing by then, the page doesn't say that it stopped. That hid a fix for 2 of some 25,000 clashes on busy desks. |
| No recoloring in the list clears as many clashes as the main one by disturbing fewer charts, even if the search stopped early. | **Checked on every call,** against the recolorings for single clashes. That those are the ones in the list is **only tested.** |
| A pattern suggestion changes no color, and creates no clash in any chart. | **Proved** that it changes only patterns. That it creates no clash is **checked on every call,** when it's suggested and again when it's applied. |
| A pattern suggestion clears its pairs in every chart, with the fewest changes. | **Checked on every call** that it clears them, and its count of the clashes cleared is **proved** exact. That it makes the changes that it lists, that they're the fewest, how ties go and that none is missed are **only tested.** This search has no limit. |

The proofs below are about changing a chart to match a list of names. That this list is just the one that you meant is **only tested.** That covers commas, quotes, pasted cells, lookalike spellings, the order of the names and where a correction goes. Once the names in the field have been read, it's proved that none is left out without a report, and that an entry changes nothing unless someone joins.

| Entries | How it's kept |
|-|-|
| Text that you haven't entered, or have dropped, changes nothing on the desk. | **Only tested,** on drawn runs of keys, pastes and visits to another tab. The tests play a visit by sending the events that Chromium does. |
| After an entry, a chart has the named subjects, in order, apart from those turned away. | **Proved,** as is that other charts keep their subjects. A subject that was there is never turned away. A newcomer is turned away only if its name is blank or too long, another named subject has its color, or the chart is full. |
| A chart never gains a subject that you neither named in full nor chose from the list, and a name means the same subject however you enter it. | **Proved** that the chart gets only subjects on the list, ignoring case. |
| Correcting one name to one newcomer keeps which places in the chart touch. | **Proved,** in any layout, if the newcomer is in the old name's place. It's also proved that ticks and patterns stay with their subjects or leave with them, except that if just one subject leaves, the first newcomer gets that one's. |
| An entry moves no color unless two of the named subjects have the same one, and never a locked color. | **Proved,** as is that it renames, locks and unlocks nobody. |
| Making room never makes neighbors look alike in an enabled view where their colors could be told apart before, even if they've only just become neighbors. | **Checked on every call,** and the newcomer is turned away if no recoloring passes. A subject that's new to the desk had no color before, and isn't covered. |
| Making room keeps the other rules under "When a subject joins a chart". | **Only tested,** as is that room is found where there is some. The search has the same limit as for suggestions, and the message doesn't say if it stopped early. |

| Merging | How it's kept |
|-|-|
| A merge happens in all of the old subject's charts, or in none. | **Proved.** It's refused just if a chart has both subjects, or would have one color twice, and then nothing changes. Otherwise the old subject leaves the desk, the other takes its place in every chart, and nothing else changes. The list of charts that changed is exact, and in the board's order. Which subject a typed name means, and that only the button merges, are **only tested.** |
| After a merge, every chart has the same places touching, and the same pattern in each place. | **Proved,** in any layout. Ticks that are set aside while a chart isn't a map pass on too. |

| Files and the key | How it's kept |
|-|-|
| A subject's name has 1 to 40 characters and isn't blank, and each house color has a name of its own. | **Proved** that adding and renaming keep this, and that Open refuses a file that breaks it and takes any other desk as it is. For subjects, the proof counts only spaces as blank, and not invisible characters. The desk that the browser keeps isn't checked, so an older one is still read. That Save then warns that its file won't open is **only tested.** |
| New and Open never replace your work without your say. | **Proved** that a desk with work on it is replaced only if it's the very one that you agreed to lose. That the buttons pass on your answer is **only tested.** |
| The key lists each subject once, with its color. | **Proved** of the lists that the three exports are written from. Writing them out as text, CSV and SVG, the hex digits, and the closing count of clashes are **only tested.** |
| Previews, legends and every export show each chart's patterns. | **Proved** that the exports' lists have every pattern, and that those for the text and the sheet have no plain subject. Writing them out is **only tested.** That the patterns are easy to tell apart, and a map's letters easy to read, is checked by eye. |

All the proofs stop at these points:
- They take as given which positions touch in each layout, how far apart two colors look, and which names are the same. Those are only tested, the colors against published CIEDE2000 data, and Unicode's rule for comparing names is taken on trust.
- What ticking a pair, changing a layout or reordering does to which subjects touch is only tested.
- All that the page draws and does is only tested: the previews, the wording of messages, undo and saving.
- That entries, merges and searches finish without an internal error is only tested. Such an error drops the change, and leaves the desk as it was.

## Entering a name in Subjects

- Enter enters the name that's in the field, just as a comma or moving to something else on the page does. If a subject has that name, ignoring case, invisible characters, spaces around it, the kind or number of spaces between its words, and the kind of apostrophe, hyphen or dash, it's that subject, and keeps its spelling. Otherwise it's a new one, as it is if an accent differs. This goes for a typed name, a pasted one, the last of a list, and a correction.
- If line breaks or tabs part pasted text into two or more cells that aren't blank, each is one name, with its commas and semicolons. Text on either side of the cursor joins the first cell or the last. In any other paste, and in typing, commas and semicolons part names.
- So a comma list that runs over two lines becomes two names. A line break ends a name even inside quotes, so a spreadsheet's cell that has one also becomes two, each with a stray quote. A tab stays in a cell that's wholly in quotes.
- Straight double quotes around a whole name keep its commas and semicolons, and aren't part of it. Inside them, a quote is written twice, as a spreadsheet does it. Clicking such a name puts it in the field with its quotes. If an older desk has a subject that kept its quotes, and none without them, they still mean that subject.
- Outside pasted cells, a lone straight quote, such as an inch mark, stops commas and semicolons from parting names until the next one. So `12" vinyl, CDs` is one subject. Enter such a name by itself.
- Outside pasted cells, only straight quotes keep a name whole. “Korea, South” in curly ones, as a word processor writes it, makes two subjects.
- If that subject is already in the chart, or is turned away, nothing changes, and a name that was being corrected comes back. To remove a subject, use its ×, or erase its name and enter nothing. Erasing it and then pasting a list with no newcomer in it removes it too.
- The name that replaces a corrected one takes over its place, its pattern and its ticks in that chart, even ticks that are set aside while the chart isn't a map. They count when room is made, and when a new subject gets its first color. Of several names, the first newcomer that isn't turned away takes them. A subject that's removed takes its ticks and its pattern with it, and any other newcomer is plain.
- The list offers the desk's subjects that contain the text and aren't in the chart. You get one in place of your text only by choosing it, with a click, or with the arrow keys and then Enter. Above them is the name that you typed, marked if it's new or already in the chart.
- Whenever a row is highlighted, it's what Enter will enter. Pointing at a row only underlines it. Tests can't read that style, so it's checked by eye.
- In an empty field, the list opens with no row highlighted, and Enter adds nothing until you move to one. Down may take two presses.
- In an empty field, Backspace starts correcting the last name. During a correction, it does nothing there. Left moves to the names' × buttons, which counts as entering nothing.
- Going to another tab or window enters nothing and removes nobody. The text and the correction wait. That goes only for Subjects: a headline, or a name in a subject's dialog, is saved as it stands, and you can go on typing it.
- One Escape drops text that hasn't been entered, and closes the list. A name that was being corrected comes back as it was, and the editor stays open. With no text and no correction, Escape closes the list if it's open, and otherwise the editor.

## When a subject joins a chart

- If its color is free there, it joins with no recoloring, even if it's then flagged.
- If its color is taken, the page makes room by a recoloring, and says what changed. That keeps the rules for suggestions, counting the pairs that touch once the newcomer is in its place, in any layout. Two new neighbors may look alike in a view only if their colors already did, and are no closer there.
- If it touches the subject whose color it shared, those two end up distinct in every enabled view, even if that disturbs more charts. Only if no such recoloring is found are they left looking alike, and the message then says so and names both.
- Within those rules, the recoloring disturbs the fewest other charts. Among those that do, one that clears the newcomer of all its neighbors comes first, and then one that moves fewer subjects.
- If no recoloring is found, the subject is turned away, and no color changes on its account.
- Names that are entered together get one recoloring and one message, judged against the colors from before the entry. A color counts as taken if an earlier name brings it. If there's no room for them all, those with free colors join, and the others are tried in order.
- A name that's new to the desk gets its first color last: the free one that clashes least with its neighbors.

## Merging two subjects

- Renaming UK to another subject's name, such as Britain, changes nothing, and offers **Merge into Britain**. Names match as they do in Subjects, quotes included. The offer shows once you press Enter or Done, and goes when you change the text. Leaving the field shows it too, unless you've changed the text and then changed it back. Only its button merges.
- Britain then stands wherever UK stood, with UK's place, ticks and pattern in each of those charts, even ticks that are set aside. Britain keeps its spelling, color and lock. UK leaves the desk, even if it's locked. No color moves, and neighbors that then look alike are flagged as usual.
- A merge happens in all of UK's charts or in none, and is one step to undo.
- There's no merge if a chart has both, or if another subject has Britain's color in one of UK's charts. In place of the button, the page names each such chart, and any such subject. A merge doesn't make room, since it should move no other subject's color.
- The dialog closes, and a message names both subjects and the charts that changed, in the board's order. It stays until you dismiss it, since it's the list of what to redraw.
- If another tab has just renamed or removed either subject, the button changes nothing, and the page says so.

## Patterns

- In each chart, a subject is plain, striped or dotted, even if it's locked. In Lines, striped is drawn and called dashed. The subject keeps its one color, and two subjects in a chart still can't share one.
- Neighbors whose colors look alike are flagged in a chart only if they have the same pattern there. The desk counts a pair while any chart flags it, and a held color goes by the same rule. A card names the pairs that rely on a pattern.
- A pattern is marked "not needed" if making that subject plain would flag no pair there that isn't flagged now. It stays until you remove it. If one of two lookalikes is dashed and the other dotted, both are marked, since either could go.
- Color comes first. Recolorings, making room and first colors keep their rules as if every subject were plain, and change no pattern. A recoloring is offered only for a pair that's flagged, and counts only such pairs as cleared.
- A clash for which no recoloring is found gets a pattern suggestion, which clears it in every chart. That may change patterns that you set. It changes no color, and flags no pair in a chart where it wasn't flagged. If there's none, the page says that neither colors nor patterns can clear it. For colors, that rests on the search above, which has a limit.
- It changes the fewest patterns possible. Ties go to the fewest locked subjects, each counted once for each chart in which its pattern would change, then to names earlier in the alphabet, ignoring case and accents, and with 2 before 10. After that, the earliest name is plain rather than striped, and striped rather than dotted, and so on for the next.
- If two or more clashes have no recoloring, one more suggestion clears every one of them, if patterns can. Its title counts any other clash that it happens to clear.
- Patterns outlast reordering, renaming, a change of layout, a reload, and Save and Open, and they're work that New and Open ask about. Older desks and files open all plain.
- After the colors, the text key and the sheet list each chart that has patterns, in the board's order, with its subjects in the chart's order. The CSV always has a last column, Patterns. All three list a pattern that isn't needed too. They name a chart only by its headline, so they can't tell apart two with the same one, or none.
- In a map's preview, a striped or dotted subject's letters are on a plain patch of its color. With seven or eight subjects, that takes most of the disc, and the pattern shows mainly on the bridges.
- In a preview of Lines, the lines are braided, so that no flag covers another, whatever the settings. In a map of five or more subjects, one flag can cover part or all of another, but the list under the preview has them all.

## Replacing a desk

- **Empty desk,** **Sample desk** and **Open** ask first. You can replace the desk, save it as a file and then replace it, or cancel, as Escape does. Undo brings a replaced desk back, until a reload or a change in another tab.
- Nothing is asked if the desk wouldn't change, if the file is refused, or if the desk is the untouched sample or bare: no charts, no subjects and the standard house settings. Empty desk keeps the house settings.
- The question counts all the desk's charts, even those that the next desk has too, and any subjects that are in no chart. It says whether the house colors will change, or else the strictness or the ticked views.
- The desk stays, and so does the question, if another tab has changed the desk since the question was drawn, or if the file that was just saved won't open.

## Where the brief was silent

- Two colors look alike if they're less than 10 apart by CIEDE2000, which you can set from 3 to 25. Gray print is luminance, and color blindness is Machado's 2009 model at full severity. These are approximations, and know nothing of a particular press or reader.
- A subject is never without a color. A new one gets a free color at once, so a chart can have at most eight subjects.
- A clash is new if that pair didn't already look alike in that view. A suggestion may leave another clash as it was, or give it colors that are at least as far apart. Those distances are compared unrounded, so going from 5.96 to 5.20 is refused.
- A chart is disturbed if any of its subjects changes color. Moving fewer subjects settles a tie.
- Escape in the middle of a drag changes no color, but letting go over a subject then opens its dialog.
- You may make a clash by hand. A lock ties a subject to a place in the palette, so editing that house color still changes how it looks.
- A subject is forgotten when it leaves its last chart, unless it's locked. Names have up to 40 characters.
- The field for a house color's name takes 11 characters, but a file's may be longer. The sheet squeezes any name that's too wide, judging by Helvetica's letters.
- The CSV is written for Excel. It starts with a byte-order mark, and has a ' before a name that would be taken for a formula, and before some that would be taken for a date or another number, such as `10-19` and `$10`. It has none before a date whose month is a word, such as `Mar-24`, `Jan 2025` or `1 May`, or before `£5`, so Excel may change those.
- Open refuses a file with a subject's name that's too long, taken, empty or only spaces, and doesn't try to mend it. But it does take a name that has only invisible characters, subjects that only look the same, and house colors whose names differ only by an apostrophe or a dash. The page won't rename a subject or a color to such a name.
- Open passes over a field that it doesn't know. So a hand-edited file with `border` for `borders` opens with no ticks in that map.
- The previews' figures are made up. Only their colors and what touches mean anything, and two bridges that cross in a map don't count as touching.
- The page stays light in dark mode, since the colors are judged for paper.

## The code

- site/src/rules has the types, claims and search, with no vars or views. Start with desk.stet and safety.stet. quota.stet lets the search ask for any so many clashes to be cleared. roster.stet has the claims about an entry, naming.stet reads its names, quoting.stet finds pasted cells and takes off quotes, spelling.stet says which look the same, and joining.stet plans the room for newcomers. merging.stet makes one subject of two. replacing.stet says when New and Open ask. repatterning.stet finds and checks pattern suggestions, and texture.stet says how patterns are drawn.
- site/src/state has the saved desk, its history and the suggestions.
- site/src/views draws them.

It uses Stet's look, data_table, sortable and its dragging, undo, uploads, icons, dialog, toasts, tabs, menus, tooltips, shortcuts and MultiSelect. subjects_field.stet catches Escape, Backspace, pastes and the loss of focus before MultiSelect does, where the rules above differ from its own. The page leaves out extra/panes, since the board scrolls as one page and its sidebar moves above the charts on a phone, where panes would need a fixed frame.
