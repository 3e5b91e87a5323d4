# Steady Science Fair Scores

By her twelfth poster, a science fair judge is marking harder or softer than she did at her first. This page is a score sheet for her phone that helps her notice. Each time she finishes a project, it asks whether that one was really stronger than an earlier one with a similar total. If her marks say otherwise, it flags both, so that she can settle it before she hands in her ranking.

It has no server. The sheet is saved in her browser, and after one visit over HTTPS the page opens without a network.

## Judging a morning

The page is written in Stet, and serving it needs Node 22.15 or later. Run this, and open the address that it prints:

    stet run --watch

It opens on a sample morning. To judge a short one of your own:

1. Tap **Start my own**. Type Ants and Bees, each on its own line, and tap **Add 2 projects**.
2. Tap **Mark Ants**, and then 7, 7, 7 and 7. Those are its marks out of 10 for question, method, analysis and interview. You can add a few words to remember it by.
3. Tap **Next: Bees**, and then 7, 7, 6 and 6. The page hides the marks, and asks "Which was really stronger?" Tap **Bees**.
4. The verdict says "Your marks disagree" and "You preferred Bees, but it trails 26 to 28." Both rows are now flagged, and analysis and interview stand out, since that's where they differ.
5. You can change a mark, or change your mind. On Bees' card, tap **Interview 6** and then 9. The flag goes, and the verdict says "Your marks agree". Tap **Done**, and **Close** the keypad.
6. Tap **Drift**. It says "Leaning a little harder", since you first gave less to a later project that you preferred.
7. Tap **Ranking**. It says "Ready to hand in". Tap **Copy ranking**, and you have this message to paste:

       Science fair ranking
       1. Bees, 29 of 40
       2. Ants, 28 of 40

**Spreadsheet** gives you a file instead. In a longer morning, *Ranking* also asks for a second look at the projects around the prize places. The pencil on the keypad opens "Edit project", where you can rename a project, remove it, or withdraw it if its student doesn't turn up or is disqualified.

## What's proved

The proofs cover what the page works out from the sheet, and which controls may change it. **What she sees and hands in is only tested,** apart from the wording that's named here.

These hold for every sheet, and their claims are in site/src/rules. Those about what stays unchanged cover every edit, even a kind that's added later. They don't cover Undo, starting a new sheet or loading the sample, which replace the whole sheet.

- **Edits.** Setting a mark changes that mark and no other, and no other edit changes one. The same goes for a name, her words, a withdrawal and the number of prize places. A new project starts blank, and only removing one loses it. A withdrawal that she takes straight back leaves the sheet as it was.
- **Totals and turns.** A project has a total exactly when it has no blank, and that's the sum of its marks. It gains and loses its turn in the morning as the rules below say, no two share one, and "earlier" and "later" go by them.
- **Questions.** Which pair she's asked about, and which questions wait, are exactly as the rules say. The next project to mark is unfinished and not withdrawn, and there's one whenever another such project is left.
- **Answers.** No edit gives a pair a second answer, and her pick is the same whichever way round the pair is named. It only changes when she answers for that pair, or removes one of the two. "Too close to call" never replaces a pick, and its verdict names any lead that the totals give.
- **Flags.** Which pairs are flagged, which marks stand out, which numbers a row carries and which flags are to settle are exactly as the rules say. The grid and the verdict are given the same flags. With none to settle, each ranked project is ahead of every ranked one that she preferred it to.
- **The ranking.** It has exactly the finished projects that aren't withdrawn, best first, and the rest are listed as withdrawn or unranked. Places, ties, which second looks are due and when the headline is "Ready to hand in" are exactly as the rules say.
- **Drift.** Totals are kept and dropped, and each pick leans, as the rules say. Short of a wipe, no change of marks alters a lean that has kept totals. Given the count of picks each way, the headline says "Leaning a little" and "You may be marking" exactly when it should.

These hold for all of the page's code, if it runs as Stet's experimental model says. Their claims are in site/src/app.stet and site/src/state.

- Nothing is saved except by ten commands that change the sheet, one that keeps a half-typed list of projects, and one that only the "Keep this one" button reaches.
- "Keep this one" leaves her projects, marks, answers, kept totals and prize places as they are, and frees no id that either sheet had used. No other change frees an id either, even a new sheet or Undo.
- The commands for adding, renaming, words, withdrawing, answers and prize places keep every mark. The one for a key sets that mark and no other, and the one for removing keeps every other project and its marks.
- Only the Undo button undoes, and only the commands add steps for it. Apart from Undo and replacing the sheet, only a key sets a mark, only the editor's button withdraws a project or brings it back, and only the question and the verdict's cards give an answer.
- Apart from Undo, a project is only removed after she has said yes. The sheet is only replaced after a yes, or after a check has found no work of hers on it.
- Projects are only added after a check has found that the sheet isn't the sample, or after the sheet has been replaced.

## What's only tested

**The controls.** Page tests check that each control waits for her tap, and passes on the mark, pick or project that she chose. They cover double taps, when the question appears, and that it shows no marks. They also cover the two checks above, for her work and for the sample, and that the sheet which replaces the sample is empty.

**The screens.** Tests read back the grid, the flags, the verdict's headline, the ranking with its prize highlight and second looks, the counts under "Before you hand it in", and Drift with its tally, its chart, "was" and "settled". They check what a withdrawal changes on each screen, and run the example above.

**What she hands in.** Tests read the message and the spreadsheet, and check that neither depends on her words. test/clipboard.mjs checks what she's told if the browser won't copy.

**Saving and Undo.** Tests check that each change is saved as she made it, and is there after a reload or in another tab, even one that was asleep. Random work in two tabs, on a phone that fills up, checks that "Keep this one" shows when it's needed, and that nothing else overwrites another tab's marks. Undo is tested through its 200 steps, and over random visits to the keypad. Sheets from before wiping took a turn away, before kept totals and before withdrawing are each opened.

**The order of lists.** Random mornings are compared with a plain model, both on the rules and on the page itself. That checks the order of flags, waiting questions, equal totals and second looks, and that none is listed twice. The model covers leans and withdrawals too.

**Circles.** Finding one is compared with a search of every way round, on random picks among six projects, and is tried on a circle of 60.

**Layout and color.** Tests in Chromium check which names, keys and buttons can be seen at 320 by 568. They measure a circle's heading and buttons at heights from 320 to 760, and the chart's labels with random names in several scripts, at four screen sizes. test/look.mjs checks that disputed marks stand out in the light theme, and that the grid is blurred behind the question. No test looks at the other colors.

**Working offline.** test/offline.mjs visits the built site, quits, stops the server, and then opens it again and goes on marking.

## The rules

The rules in bold must always hold.

### Marks

- **Only she changes a mark.** That's by a key, by Undo, or by removing a project or replacing the sheet.
- **A blank never counts as zero.** Zero is a mark. A project with a blank has no total, isn't ranked, and isn't chosen for a comparison.
- A project takes the last *turn* in the morning when it's finished, whatever the order of the rows. It loses its turn when she *wipes* it, by blanking all four marks. Blanking fewer moves nothing, and Undo gives the turn back.
- A wiped project keeps its words and her answers about it. When it's next finished, it takes the last turn and is asked about like any other, even if she finishes it in the verdict.
- "Earlier" and "later" always go by the present turns: side by side, in *Drift*, and for which questions wait. A project with no turn is later than all that have one, and two with none go by their rows.

### Questions and answers

- When she finishes a project, it's set beside the earlier finished one that's nearest in total. Of two that are equally near, the earlier is chosen. The marks stay hidden until she has answered.
- Correcting a mark asks nothing, however the total changes. Blanking one and finishing again on the keypad does, unless she has already answered for that pair.
- She can put a question off. It waits at the bottom of the screen for as long as that project has no answer with any earlier one.
- Two projects have one answer at most, whichever way round they're named. A change of turns never alters which one she preferred, or asks about them again.
- "Too close to call" prefers neither, so it raises no flag. If the totals differ, the verdict says by how much. She can't switch to that answer to lower a flag.

### Flags

- **A flag stays exactly as long as the project she preferred fails to outscore the other.** Flags are worked out from her answers and the current marks, and never stored. So one can't be dismissed, and a later change of marks can raise one or bring it back.
- A tie fails to outscore, so either choice between tied projects is flagged. Nothing outscores, or is outscored, while it has a blank. So blanking a mark flags every pick about that project until it's filled in again.
- Both rows carry the flag's number, and the marks stand out where both are given and differ. A tap on the flag opens the verdict, where she can change a mark or her pick.
- Removing a project removes the answers about it, and so their flags.

### Picks that go in a circle

- She may prefer Clay to Ants, Ants to Bees, and Bees to Clay, though no marks can clear all those flags. "Too close to call" is never part of a circle.
- The verdict of a flagged pick in a circle says that a pick has to change. It names a shortest such circle, starting from this pick, and has a button for each other pick in it. A pick that isn't flagged has its usual verdict.
- She can still change a mark there. The keys then replace those buttons, and "Other picks" brings them back.

### Drift

- When she first answers about a pair, both totals are kept, even for "Too close to call". Changing her pick keeps them. Flags and the chart go by the present marks.
- A pick leans by its kept totals. It's steady if it outscored the other. Otherwise it leans "harder" if she preferred the later project, and "softer" if the earlier.
- **Short of a wipe, no change of marks alters which way an answer with kept totals leans.** So settling a flag doesn't hide the drift that raised it.
- Wiping a project drops the kept totals of its answers, and only Undo brings them back. An answer that she gave while another tab had blanked a mark has none either. An answer with none leans by the present marks, or nowhere while there's a blank, and a new pick keeps no totals for it.
- In the list, a pick shows its kept totals, its own first: "was 26 to 28". One that leans harder or softer with its flag down also says "settled".
- A lead of one or two picks either way reads "Leaning a little harder" or "softer", and a lead of three or more "You may be marking harder" or "softer". The headline is only orange while a pick that leans is flagged.

### The ranking and second looks

- A project's place is one more than the number of higher totals, so equal totals share one: 1, =2, =2, 4. They're listed by their rows. Her answers never reorder the ranking.
- From 0 to 10 places win a prize, and a new sheet has 3. The number is saved with the sheet, and Undo covers it. A project wins, and is highlighted, if its place is within that number, even in a tie. The *runners-up* are the projects in the best place that wins no prize.
- A second look is due for each winner and the project ranked just below it, and for the last winner listed and each runner-up, if those two have no answer. With no winner there are none, and what's due follows every change in the ranking.
- *Ranking* lists them from the top down, and they never open by themselves. A tap opens the usual question, and her answer is like any other, even "Too close to call".

### Handing in

- **The page never says "Ready to hand in" while a second look is due.** It says so exactly when at least one project is ranked, the rest are ranked or withdrawn, no flag is left to settle, no question waits and no second look is due.
- "Before you hand it in" counts the flags to settle, the comparisons to make, the second looks and the projects to finish, in that order. A waiting question that's also a second look is counted once, as a second look, and still waits at the bottom of the screen.
- She can hand in with things left to do, so long as something is ranked. What she hands in leaves out her words about each project.
- The message has the ranking, and then the withdrawn by their rows, the unfinished, the flags that are up, and the second looks under "Not compared". A flag's line says which project she preferred to which, and a second look's names the upper project first.
- The spreadsheet says which projects are flagged, and doesn't mention second looks. The withdrawn come last, with their marks and any total, and "withdrawn" as their Place.

### Withdrawn projects

- **A withdrawn project never has a place in the ranking, or a prize.** Those below it move up, and *Ranking* lists it last, under "Withdrawn".
- **Withdrawing a project and bringing it straight back leaves the sheet as it was.** Bringing it back opens no question, though one may then wait.
- "Withdraw" and "Bring back" act at once and close the editor, without saving a name that she has typed there. The change is saved, and Undo covers it.
- The row stays in the grid, plain and gray, with "Out" for its total. She can still change its marks and words, and it takes or loses its turn like any other.
- It's never offered as the next to mark, or chosen for a question or a second look. The top bar's count leaves it out, and the keypad counts no marks to go. Nothing about it waits at the bottom of the screen, or counts in "Before you hand it in".
- Its turn and her answers about it are kept. They count as before in *Drift*, and for which other questions wait. No circle goes through it, so it never makes her change a pick.
- Its flags stay up, but she needn't settle them, so the sheet can be "Ready to hand in". Both rows keep the flag's number and the marks that stand out, even the gray one, and what she hands in mentions the flag.

### The sample

- The sample's banner shows until she renames or removes one of its projects. While it shows, "Add projects" does just what "Start my own" does, which clears the sheet and takes a typed or pasted list.
- She's asked before her work is erased. On the sample, that's any change, even a withdrawal or the number of prize places.

### Undo

- Undo goes back 200 steps. It starts afresh after a reload, or when the tab takes in another's change.
- **One Undo never takes back words from two visits to the keypad.** A run of typing is one step, which ends at any other change, or when the keypad closes or turns to another project. Undo gives back the words as they were when that run began.

### Saving, and other tabs

- **While there's room to save, she can always save the sheet that she sees, and no tab's saved marks are overwritten without her tap.**
- Marks, words and a half-typed list of projects are saved as she enters them. A new name is saved when she taps Save.
- A tab catches up with the others when she comes back to it, unless it has changes that it couldn't save. If another tab removes a project, its comparison and its editor close. If another tab withdraws one, an open question about it closes.
- A new project never gets an id that has been used, so a tap that's meant for one that has gone does nothing. The limits give two exceptions.
- If the phone can't save the sheet, a warning stays at the top until it can. Each change tries again, and saves the earlier ones too.
- If another tab changes the sheet meanwhile, the warning says so, and has "Keep this one". That saves the sheet as she sees it, in place of the other's, and saving then goes on as usual.
- Until she taps it, she can go on marking, but this tab saves nothing, and a reload opens the other tab's sheet. If she takes back all that's unsaved, the tab catches up with the other.
- If her tap finds no room, the warning says that, and keeps the button. Her next change tries again too. If another tab changes the sheet once more, it takes a new tap.
- A saved sheet is checked each time that it's read. The page says that it couldn't be read if it has a mark outside 0 to 10, more than 10 prize places, an answer about a missing project, totals kept for no answer or for a wiped project, or a broken order of turns. Her next change replaces it without a question, and its text is kept in storage.

### Older sheets

- A sheet from before withdrawing opens with no project withdrawn.
- One from before kept totals and prize places also has 3 prize places, and no kept totals.
- One from before wiping took a turn away opens with no turn for a wiped project. Two tabs of that version could also save an answer each way round. Then a preference counts before "Too close to call", and otherwise the one that had the upper row as earlier.

### One thumb, and a small screen

- Two quick taps on one key give two marks, since 7, 7 is a common entry.
- The keypad, the question, the verdict, "Withdraw", "Bring back" and "Keep this one" take no taps for a third of a second after they appear, so that a double tap on something else doesn't land on them. The keypad pauses again when it turns to another project, and "Keep this one" when she comes back to the tab. Both do when a dialog over them closes.
- A tap beside a panel closes it, but not in its first third of a second, so a double tap leaves it open.
- A panel's buttons, and the verdict's keys, stay in view while the rest of it scrolls. In a circle, so do the heading and "Pick this one", however long the titles are, and whichever way up the phone is. The marks scroll behind the picks, and the circle is named in a box that scrolls if it has to.
- In the grid and the ranking, a name that shares its first four characters with another is shown whole, and any other gets one line.
- The chart cuts a long name to a part that no other has, or else shows it whole. Each label lies wholly inside the chart, whatever the font. If one is too long to slant, they all stand upright, and the chart grows to fit.

## Limits

- Stet's pages are experimental. This one has only been tried in Chromium, at phone and desktop sizes, and not on a real phone.
- It needs a screen of at least 320 by 568, either way up, and it isn't made for printing. At 568 by 320, she scrolls for the keypad's lower rows.
- Drift's headline is a hint, and not a statistical test. A slip of the thumb that she corrects after answering still counts there, unless she undoes the answer. The page can't tell it from a mark that she changed to settle a flag.
- Where winners tie, their rows decide which is listed last, and so which is set beside the runners-up.
- Undo can't be taken back.
- "Keep this one" never joins the two sheets, and Undo can't bring the other's back.
- Two tabs can share an id, if both added a project while one couldn't save. A keypad or an editor that's still open on the one that has gone then turns to the one that she kept.
- The sample always has ids 1 to 14. A sheet from before ids carried over to a new sheet may share them.
- A tab that still runs a version from before withdrawing brings back every withdrawn project when it saves. One from before kept totals also drops those, and the number of prize places. The sheet then reads as one from that version.

## Working on it

    stet prove --thorough
    stet test --thorough --scripts    # a few tests and the scripts need Chromium
    stet release                      # writes the site to site/dist

In site/src, rules/ has plain types and functions, state/ has what the page saves and remembers, and views/ has the screens. Each screen's tests are beside it, and those that span screens are in site/src, by subject. They share the helpers in judge.tests and phone.tests.

The page uses Stet's look, data_table, dialog, tabs, menus, toasts and icons. It leaves out these parts that might have fitted:

- **data_table's grid** edits cells by keyboard, and **shortcuts** and **tooltips** need keys or a hovering pointer. This page is for one thumb.
- **menus' Select** is for options that need markup. The number of prize places is a plain `<select>`, so it gets the phone's own picker.
- **sortable** would let her drag the ranking, which has to come from her marks.
