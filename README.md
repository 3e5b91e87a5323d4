# Steady Science Fair Scores

A phone score sheet that helps a science fair judge notice when her marking has drifted over the morning. It has no server: the sheet is saved in her browser, and after one visit over HTTPS the page opens without a network.

It's written in Stet, whose pages are experimental. It has only been tried in Chromium, at phone and desktop sizes, and not on a real phone.

It needs a screen of at least 320 by 568, either way up. It isn't made for printing.

## Using it

It opens on a sample morning, at the twelfth poster. **Start my own** clears that, and takes a typed or pasted list of projects.

1. **Mark.** Tap any cell, and a keypad opens under your thumb. Four taps give 0 to 10 for question, method, analysis and interview. Add a few words to remember the project by.
2. **Compare.** When you finish a project, it's set beside the earlier one nearest in total, and you say which was really stronger. The marks stay hidden until you've answered.
3. **Settle.** If the marks disagree, both rows are flagged and the criteria where they differ stand out. Tap the flag to change a mark, or to change your mind. If your picks go in a circle, it says so, and one of them has to change.
4. **Take a second look.** On *Ranking*, set how many places win a prize. It lists each winner that you haven't compared with the project just below it, and each runner-up that you haven't compared with the last winner.
5. **Hand in.** *Ranking* says what's left to do, and gives you a message or a spreadsheet. *Drift* shows which way your picks lean, even those you've settled, on a spirit level beside a chart of the morning.

If a student doesn't turn up, or is disqualified, tap the pencil on the keypad and **Withdraw** the project. Its marks are kept, and what you hand in says that it was withdrawn.

## The rules that it keeps

- **Only she changes a mark.** That's by a key, by Undo, or by removing a project or replacing the sheet. The keypad and the question take no taps for a third of a second after they appear, so that a double tap on something else doesn't land on them. Nor does the keypad after it turns to another project, or a dialog over it closes.
- **A blank never counts as zero.** Zero is a mark. A project with a blank has no total, isn't ranked, and isn't chosen for a comparison.
- **A flag stays exactly as long as the project she preferred fails to outscore the other.** Flags are worked out from her answers and the current marks, and never stored. So one can't be dismissed, and a later change of marks can raise one or bring it back.
- **Short of a wipe, no change of marks alters which way an answer with kept totals leans.** So settling a flag doesn't hide the drift that raised it.
- **The page never says "Ready to hand in" while a prize winner and the project ranked just below it have no answer.** Nor does it while the last winner listed has no answer with a project in the best place that wins no prize.
- **A withdrawn project never has a place in the ranking, or a prize.**
- **Withdrawing a project and bringing it straight back leaves the sheet as it was.**
- **While there's room to save, she can always save the sheet that she sees, and no tab's saved marks are overwritten without her tap.**
- **One Undo never takes back words from two visits to the keypad.**

Where the brief is silent, these rules hold.

- A tie fails to outscore, so either choice between tied projects is flagged.
- Nothing outscores, or is outscored, while it has a blank. So blanking a mark flags every preference about that project until it's filled in again.
- A project takes the last place in the morning when it's finished, whatever the order of the rows. It loses its place when she wipes it, by blanking all four marks. Blanking fewer moves nothing, and Undo gives the place back.
- A wiped project keeps its words and her answers about it. When it's next finished, it takes the last place, and is asked about like any other, even if she finishes it in the verdict.
- "Earlier" and "later" always go by the present order: side by side, in *Drift*, and for which questions wait. A project with no place is later than all that have one, and two with none go by their rows. Of two that are equally near in total, the earlier is chosen.
- Two projects have one answer at most, whichever way round they're named. A change in the order never alters which one she preferred, or asks about them again. If two tabs of an older version saved an answer each way round, a preference counts before "Too close to call", and otherwise the one that had the upper row as earlier.
- Two quick taps on one key give two marks, since 7, 7 is a common entry.
- Correcting a mark asks nothing, however the total changes. Blanking one and finishing again on the keypad does, unless she has already answered for that pair.
- She can put a project's first question off, and it waits at the bottom of the screen.
- "Too close to call" prefers neither, so it raises no flag. If the totals differ, the verdict says by how much. She can't switch to that answer to lower a flag.
- While the sample's banner shows, **Add projects** does just what **Start my own** does, and asks first if she has changed anything. The banner goes if she renames or removes one of its projects.
- Removing a project removes the answers about it, and so their flags.
- Equal totals share a place: 1, =2, =2, 4. They're listed by their rows. Her answers never reorder the ranking.
- She can hand in with flags up, and what she hands in says so. The message says which project she preferred to which. It leaves out her words about each project.
- A tap beside a panel closes it, but not in its first third of a second, so a double tap leaves it open. A panel's buttons, and the verdict's keys, stay in view while the rest of it scrolls.
- In the grid and the ranking, a name that shares its first four characters with another is shown whole, and any other gets one line. The chart cuts a long name to a part that no other has, or else shows it whole. Each label lies wholly inside the chart, whatever the font: if one is too long to slant, they all stand upright, and the chart grows to fit.
- Undo goes back 200 steps. It starts afresh after a reload, or when the tab takes in another's change. **Undo can't be taken back.**
- A run of typing is one step. It ends at any other change, or when the keypad closes or turns to another project. Undo gives back the words as they were when that run began.
- A tab catches up with the others when she comes back to it, unless it has changes that it couldn't save. If another tab removes a project, its comparison and its editor close.
- A new project never gets an id that has been used, so a tap that's meant for one that has gone does nothing. The sample always has ids 1 to 14, which a sheet from an older version of the page may share. Two tabs can share one too, when a save fails (below).
- Marks, words and a half-typed list of projects are saved as she enters them. A new name is saved when she taps Save.
- A saved sheet that can't be read is replaced at her next change, without a question. Its text is kept in storage.
- A tab that still runs the last version of the page brings back every withdrawn project when it saves, and one from before that also drops the kept totals and the number of prize places. The sheet then reads as an older one.

### When a save fails

- If the phone can't save the sheet, a warning stays at the top until it can. Each change tries again, and saves the earlier ones too.
- If another tab changes the sheet meanwhile, the warning says so, and has **Keep this one**. That saves the sheet as she sees it, in place of the other's, and saving then goes on as usual. **The two sheets are never joined,** and Undo can't bring the other's back.
- Until she taps it, she can go on marking, but this tab saves nothing, and a reload opens the other tab's sheet. If she takes back all that's unsaved, the tab catches up with the other.
- If her tap finds no room, the warning says that, and keeps the button. Her next change tries again too. If another tab changes the sheet once more, it takes a new tap.
- The button takes no taps for a third of a second after it appears, she comes back to the tab, or a dialog over it closes.
- **A limit:** if both tabs added a project while one couldn't save, the two may share an id. A keypad or an editor that's still open on the one that has gone then turns to the one that she kept.

### Drift

- When she first answers about a pair, both totals are kept, even for "Too close to call". Changing her pick keeps them. Flags and the chart go by the present marks.
- A pick leans by its kept totals. It's steady if it outscored the other. Otherwise it leans "harder" if she preferred the later project, and "softer" if the earlier.
- Wiping a project drops the kept totals of its answers, and only Undo brings them back. An answer on an older sheet has none, and nor has one that she gave while another tab had blanked a mark. Those lean by the present marks, or nowhere while there's a blank, and a new pick keeps no totals for them.
- In the list, a pick shows its kept totals, its own first: "was 26 to 28". One that leans harder or softer with its flag down also says "settled".
- A lead of one or two picks either way reads "Leaning a little harder" or "softer", and a lead of three "You may be marking harder" or "softer". That's a hint, and not a statistical test. It's only orange while a pick that leans is flagged.
- **A limit:** a slip of the thumb that she corrects after answering still counts, unless she undoes the answer. The page can't tell it from a mark that she changed to settle a flag.

### Second looks

- From 0 to 10 places win a prize. New and older sheets have 3. The number is saved with the sheet, Undo covers it, and changing it on the sample counts as her work. A project wins, and is highlighted, if its place is within that number, even in a tie.
- A second look is due for each prize winner and the ranked project just below it, if those two have no answer. One is also due for the last winner listed and each project in the best place that wins no prize, if those two have no answer. With no winner, there are none. What's due follows every change in the ranking.
- **A limit:** where winners tie, their rows decide which is listed last, and so which is set beside the runners-up.
- *Ranking* lists them from the top down, and they never open by themselves. A tap opens the usual question, and her answer is like any other, even "Too close to call".
- "Before you hand it in" counts them just ahead of the projects to finish. A pair that's also a waiting question is counted once, as a second look, and still waits at the bottom of the screen.
- She can hand in with some due. The message then ends with "Not compared", and a line for each, upper project first. The spreadsheet doesn't mention them.

### Picks that go in a circle

- She may prefer Clay to Ants, Ants to Bees, and Bees to Clay, though no marks can clear all those flags. "Too close to call" is never part of a circle.
- The verdict of a flagged pick in a circle says that a pick has to change. It names a shortest such circle, starting from this pick, and has a button for each other pick in it. A pick that isn't flagged has its usual verdict.
- She can still change a mark there. The keys then take those buttons' place, and **Other picks** brings them back.
- The heading, "Pick this one" and the closing button are in view there without scrolling, however long the titles are, and whichever way up the phone is. The marks scroll behind the picks, and the circle is named in a box that scrolls if it has to.

### Withdrawn projects

- **Withdraw** and **Bring back** are in "Edit project". Either acts at once and closes the form, without saving a name that she has typed there. It's saved, Undo covers it, and on the sample it counts as her work. The button takes no taps for its first third of a second.
- The row stays in the grid, plain and gray, with "Out" for its total. She can still change its marks and words, and it takes or loses its place in the morning like any other.
- Those below it move up, and *Ranking* lists it last, under "Withdrawn". With nothing ranked, there's nothing to hand in.
- It's never offered as the next to mark, or chosen for a question or a second look. The top bar's count leaves it out, and the keypad counts no marks to go. If another tab withdraws it, an open question about it closes.
- Nothing about it waits at the bottom of the screen, or counts in "Before you hand it in".
- Its place in the morning and her answers about it are kept. They count as before in *Drift*, and for which other questions wait. No circle goes through it, so it never makes her change a pick.
- **Its flags stay up,** since a flag lasts exactly as long as her pick fails to outscore the other. So a flagged row is gray, but not quite plain: both rows keep the flag's number and the marks that stand out, and what she hands in mentions it. But she needn't settle it, and the sheet can be "Ready to hand in".
- Bringing it back opens no question, though one may then wait.
- In the message, "Withdrawn" comes straight after the ranking, with a line for each, by their rows. In the spreadsheet they come last, with their marks and any total, and "withdrawn" as their Place.

## What's proved

The proofs cover what the page works out from the sheet, and which controls may change it. **What she sees and hands in is only tested.** That includes the screens, the prize highlight, the message, the spreadsheet, and any wording that isn't named below.

### For every sheet

The rules about what stays unchanged cover every edit to a sheet, even a kind that's added later. They don't cover Undo, starting a new sheet or loading the sample, which replace the whole sheet. The claims are in site/src/rules.

**Marks, names and words**

- Setting a mark changes that mark and no other. No other edit changes a mark, and a new project starts blank. Only removing a project loses it.
- Only renaming changes a name, and only writing words changes words. Each gives her text to that project and no other.
- A project has a total exactly when it has no blank, and that's the sum of its four marks.
- The next project to mark is unfinished and not withdrawn, and there's one whenever another such project is left.

**The order of the morning, and questions**

- A project joins the end of the order when it's first finished. If she wipes all four marks, it leaves the order until it's finished again. Nothing else moves it, and no two are level.
- "Earlier" and "later" in a comparison go by that order. A project that isn't in it counts as later than one that is.
- A question pairs a finished project with the earlier finished one that's nearest in total. Of two equally near, it takes the one finished first. Neither is ever withdrawn. There's a question whenever there's such a pair and she hasn't answered for it.
- That question waits exactly when the project has no answer with any earlier one. An answer with one that's now withdrawn still counts.

**Answers and flags**

- No edit gives a pair a second answer, and her pick is the same whichever way round the pair is named.
- An answer only changes when she answers for that pair, or removes one of its projects. "Too close to call" never replaces a preference.
- A pair is flagged exactly when the project she preferred fails to outscore the other. The grid and the side-by-side verdict are given the same flags. That the verdict then says "agree" or "disagree" is only tested.
- A mark stands out exactly when the other project in one of its flags has a different mark for that criterion. A blank on either side doesn't count.
- A project has the number of each flag that it's in, and no other.
- The flags to settle are exactly those in which neither project is withdrawn. With none to settle, each ranked project is ahead of every ranked one that she preferred it to.
- The verdict on "Too close to call" names the leader and its lead exactly when both totals exist and differ.

**The ranking**

- It has exactly the finished projects that aren't withdrawn, best first. The rest are listed as withdrawn if they are, and otherwise as unranked. The order among equal totals is only tested.
- A place is one more than the number of higher totals in the ranking. It's tied exactly when another ranked project has the same total.
- A new sheet has three prize places, and no other edit changes the number that she sets.
- A second look is due exactly when two projects have no answer, and are either a prize winner and the project listed just below it, or the last winner listed and a project in the best place that wins no prize. The order in which they're listed is only tested.
- A sheet is "Ready to hand in" exactly when at least one project is ranked, the rest are ranked or withdrawn, no flag is left to settle, no question waits and no second look is due. A flag about a withdrawn project may still be up. The counts under "Before you hand it in" are only tested.

**Withdrawing**

- A withdrawn project never has a place in the ranking, or a second look.
- Withdrawing a project and bringing it straight back leaves the sheet exactly as it was. Neither step changes another project, an answer or kept totals, and no other edit withdraws a project or brings one back.

**Drift**

- Her first answer about two finished projects keeps their totals, and nothing else keeps any. They stay as they are until one of the two is wiped or removed, and then they go.
- A pick leans exactly when it fails to outscore the other: harder if she preferred the later project, and softer if the earlier. That goes by its kept totals. With none, it goes by the present marks, if both projects are finished.
- Short of a wipe, no change of marks alters which way an answer with kept totals leans.
- The headline says "Leaning a little" exactly when one way leads by one or two picks, and "You may be marking" at three or more. Counting the picks each way is only tested.

### For the whole page

These cover all of the page's code, and assume that it runs as Stet's experimental model says. The claims are in site/src/app.stet and site/src/state/store.stet.

- Nothing is saved except by ten commands that change the sheet, one that keeps a half-typed list of projects, and one for "Keep this one".
- Only that button reaches its command. Putting one sheet in place of another keeps its projects, marks, answers, kept totals and prize places as they are, and frees no id that either had used.
- The commands for adding, renaming, words, withdrawing, answers and prize places keep every mark. The one for a key sets that mark and no other, and the one for removing keeps every other project and its marks.
- No change lowers the count that new projects' ids come from, even a new sheet or Undo.
- Only the Undo button undoes. Apart from Undo and replacing the sheet, only a key sets a mark, only the editor's button withdraws a project or brings it back, and only the question and the verdict's cards give an answer.
- Apart from Undo, a project is only removed after she has said yes. The sheet is only replaced after a yes, or after a check has found no work of hers on it.
- Projects are only added after a check has found that the sheet isn't the sample, or after the sheet has been replaced.

So it's proved which control may do each thing. It's only tested that:

- a control waits for her tap, and passes on the mark, pick or project that she chose
- each change is saved as she made it, and is still there after a reload or in another tab
- "Keep this one" shows whenever it's needed, and puts her sheet in place of the saved one, and the other commands never overwrite another tab's marks
- Undo brings back the right sheet, and the sheet that replaces the sample is empty
- the checks for her work and for the sample are right

## What's checked as it runs

A saved sheet is checked each time that it's read. If it has a mark outside 0 to 10, more than 10 prize places, an answer about a missing project, totals kept for no answer or for a wiped project, or a broken order of finishing, the page says that it couldn't be read.

## What's only tested

Page tests check when the question appears, that it shows no marks, and what the grid, the flags, the ranking, its second looks, Drift and the chart show. They also cover saving, a full phone, Undo's 200 steps, Undo of words over random visits to the keypad, two tabs of which one may be asleep, random work in two tabs on a phone that fills up, double taps, sheets from the last three versions, what a withdrawal changes on each screen, the verdict in a circle, and which names, keys and buttons can be seen at 320 by 568. A circle's heading and buttons are also measured at heights from 320 to 760.

The chart's labels are measured in Chromium, with random names in several scripts, at four screen sizes. Ordinary tests cover the tally of drift, "was" and "settled", the chart's layout and labels, and what she hands in, which lists the withdrawn by their rows, and mustn't depend on her words. Random mornings are compared with a plain model of the brief, both on the rules and on the page itself. They also check the order of flags and waiting questions, and that none is listed twice. The model covers leans, second looks and withdrawals too.

Finding a circle isn't proved. It's compared with a search of every way round, on random picks among six projects, and tried on a circle of 60.

test/offline.mjs visits the built site in Chromium, quits, stops the server, and then opens it again and goes on marking. test/look.mjs checks that disputed marks stand out in the light theme, and that the grid is blurred behind the question. No test looks at the other colors.

## Working on it

    stet run --watch                  # serves the page, and needs Node 22.15 or later
    stet prove --thorough
    stet test --thorough --scripts    # a few tests and the scripts need Chromium
    stet release                      # writes the site to site/dist

In site/src, rules/ has plain types and functions, state/ has what the page saves and remembers, and views/ has the screens with their styles and page tests.

The page uses Stet's look, data_table, dialog, tabs, menus, toasts and icons. It leaves out these parts that might have fitted:

- **data_table's grid** edits cells by keyboard, and **shortcuts** and **tooltips** need keys or a hovering pointer. This page is for one thumb.
- **menus' Select** is for options that need markup. The number of prize places is a plain `<select>`, so it gets the phone's own picker.
- **sortable** would let her drag the ranking, which has to come from her marks.
