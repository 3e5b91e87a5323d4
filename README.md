# Steady Science Fair Scores

A phone score sheet that helps a science fair judge notice when her marking has drifted over the morning. It has no server: the sheet is saved in her browser, and after one visit over HTTPS the page opens without a network.

It's written in Stet, whose pages are experimental. It has only been tried in Chromium, at phone and desktop sizes, and not on a real phone.

## Using it

It opens on a sample morning, at the twelfth poster. **Start my own** clears that, and takes a typed or pasted list of projects.

1. **Mark.** Tap any cell, and a keypad opens under your thumb. Four taps give 0 to 10 for question, method, analysis and interview. Add a few words to remember the project by.
2. **Compare.** When you finish a project, it's set beside the earlier one nearest in total, and you say which was really stronger. The marks stay hidden until you've answered.
3. **Settle.** If the marks disagree, both rows are flagged and the criteria where they differ stand out. Tap the flag to change a mark, or to change your mind.
4. **Hand in.** *Ranking* says what's left to do, and gives you a message or a spreadsheet. *Drift* shows which way your flags lean, on a spirit level and a chart of the morning.

## The rules that it keeps

- **Only she changes a mark.** That's by a key, by Undo, or by removing a project or replacing the sheet. The keypad and the question take no taps for their first third of a second, so a double tap can't land on them.
- **A blank never counts as zero.** Zero is a mark. A project with a blank has no total, isn't ranked, and isn't chosen for a comparison.
- **A flag stays exactly as long as the project she preferred fails to outscore the other.** Flags are worked out from her answers and the current marks, and never stored. So one can't be dismissed, and a later change of marks can raise one or bring it back.

Where the brief is silent, the page decides as follows.

- A tie fails to outscore, so either choice between tied projects is flagged.
- Nothing outscores, or is outscored, while it has a blank. So blanking a mark flags every preference about that project until it's filled in again.
- "Earlier" means first finished earlier, whatever the order of the rows. Of two that are equally near, the one finished first is chosen.
- Correcting a mark asks nothing. Blanking one and finishing again does, unless she has already answered for that pair.
- She can put a project's first question off, and it waits at the bottom of the screen. She can answer "Too close to call", which prefers neither, but can't switch to that to lower a flag.
- Removing a project removes the answers about it, and so their flags.
- Equal totals share a place: 1, =2, =2, 4. Her answers never reorder the ranking.
- She can hand in with flags up, and what she hands in says so. It leaves out her words about each project.
- A flag leans "harder" if she preferred the later project, and "softer" if the earlier. That's a hint, and not a statistical test.
- Undo goes back 200 steps. It starts afresh after a reload, or a change in another tab.

## What's proved

These hold for every sheet. The claims are in site/src/rules.

- Setting a mark changes that mark and no other. Adding, renaming, writing words, answering, or removing another project changes none, and a new project starts blank.
- An answer only changes when she answers for that pair, or removes one of its projects.
- A project has a total exactly when it has no blank, and that's the sum of its four marks.
- The ranking has every finished project and no unfinished one, best first. One project is placed ahead of another exactly when its total is higher.
- The project chosen for a comparison is finished and earlier, and no such project is nearer in total. One is found whenever there is one.
- A pair is flagged exactly when the project she preferred fails to outscore the other. The criteria that stand out are those where both have a mark and the marks differ.
- With no flags up, every project that she preferred is ranked ahead of the one she preferred it to.
- Only a flagged answer counts as a sign of marking harder or softer.

## What's only tested

No proof covers the screen or its handlers. Page tests check that a tap changes the mark that it's meant to, that the other controls change none, when the question appears, and what the grid, the flags, the ranking and the chart show. They also cover saving, Undo, two tabs, double taps and a 320-pixel screen.

Ordinary tests cover the numbering of places, the choice between equally near projects, the questions that wait, the direction of drift, and what she hands in. Random mornings are compared with a plain model of the brief. Opening offline was checked once by hand, and has no test.

## Working on it

    stet run --watch                  # serves the page, and needs Node 22.15 or later
    stet prove --thorough
    stet test --thorough --scripts    # a few tests need Chromium
    stet release                      # writes the site to site/dist

In site/src, rules/ has plain types and functions, state/ has what the page saves and remembers, and views/ has the screens with their styles and page tests.

The page uses Stet's look, data_table, dialog, tabs, menus, toasts and icons. It leaves out these parts that might have fitted:

- **data_table's grid** edits cells by keyboard, and **shortcuts** and **tooltips** need keys or a hovering pointer. This page is for one thumb.
- **sortable** would let her drag the ranking, which has to come from her marks.
