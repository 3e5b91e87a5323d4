# Reviews

## 2027-01-08, at 02f7cbc

There are two bugs, both in corners. I found no wrong total, place, flag or question.

### What I tried

All of it was on the built page in Chromium, and none on a real phone.

- 18 random mornings of 60 steps, against a model that I wrote for this review. They mixed marks, wipes, answers, circles, withdrawals, removals, prize places, Undo and reloads. After each step I compared the grid, the waiting questions, Drift, the ranking, the message and the spreadsheet. All agreed.
- Double taps on menus, dialogs and the editor at nine screen sizes, and taps beside a panel or a menu. None changed the sheet by accident.
- Two tabs with one frozen, a killed browser, storage that's full, refused or cut short, and replacing the sheet and undoing that.
- Names with formulas, quotes, tabs, markup, emoji and Arabic, the same name twice, and one of 300 letters.
- 60, 300 and 1,000 finished projects. The slowest screen took about a second, at 1,000.

### Bugs

**1. After a failed save, a change in another tab stops this one from ever saving again.**

- Input: Start a sheet with Ants, Bees and Clay, and mark Ants 7, 7, 7, 7. Fill the site's localStorage with other keys. Mark Bees 6, 6, 6, 6 and prefer Ants, which brings up the warning. Remove the other keys. In a second tab, change Ants' Question to 8, and close that tab. Back in the first, mark Clay 5, 5, 5, 5 and prefer Bees. Reload.
- Right: Bees' and Clay's marks are saved, and the warning goes before the reload. README.md says that it stays "until it can" save, and that "each change tries again, and saves the earlier ones too". That's what happens if the second tab changes nothing. It also says that a tab catches up when she comes back to it.
- Seen: The first tab never shows the 8, and saves none of her later changes, though there's room. The warning stays up and still blames the device. After the reload, Ants is 8, 7, 7, 7, and Bees and Clay are blank. She is warned, but whenever the phone drops that tab, she loses all that she has entered in it since the first failed save.

**2. On a small phone that's held sideways, a circle of long titles hides "Pick this one".**

- Input: At 568 by 320, add "The Effect of Different Types of Fertilizer on the Growth of Radishes", "The Effect of Different Types of Fertilizer on the Growth of Beans" and "The Effect of Screen Time on Reaction Speed". Mark Radishes 9, 9, 9, 9. Mark Beans 8, 8, 7, 7, and prefer Radishes. Mark Screen Time 8, 8, 8, 7, and prefer Beans. In the second look, prefer Screen Time to Radishes.
- Right: The button shows. README.md says that it "stays in view there, however long the titles are". The ticket only asked for 320 by 568, where it does.
- Seen: The page says "A pick has to change", but just 2 of the button's 36 pixels show until she scrolls. With the titles of the ticket's case 7, its words are cut in half. It shows whole at 844 by 390.

### For the owner to decide

I saw each of these. README.md allows them, or is silent, but they could hurt a judge or a student.

- **A winner is handed in as flagged, while the page says there's nothing to settle.** Mark Ants 7, 7, 7, 7 and Bees 9, 9, 9, 9, prefer Ants, and withdraw Bees. Ranking says "Ready to hand in". But the message has "Still flagged", the spreadsheet has "yes" for Ants, and both rows have four orange marks. The ticket asks for a plain row, and the brief for a flag that stays. Which should give way?
- **A tab that still runs the last version brings back a disqualified project.** Withdraw Ants in the new page, and give Bees one mark in the old one (47019c2). Ants is first again, with a prize and no notice.
- **A slip of the thumb reads as drift.** Mark Ants 7, 7, 7, 7 and Bees 8, 8, 8, 1, prefer Bees, and correct the 1 to 7. Drift still says "Leaning a little harder".
- **"Too close to call" passes at any gap.** With that answer for 40 against 16, the sheet is "Ready to hand in", and what she hands in doesn't mention it.
- **A sheet that can't be read is replaced at her next key.** I cut the saved text short. The page warns, shows the sample, and drops the warning at her first mark. The text is kept, but the page gives her no way to get it.
- **Renaming one sample project makes the other 13 count as real.** The banner goes, and the next project that she adds joins them, and is compared with Lemon Battery.
- **Titles that begin alike look the same where she changes marks.** At 320 by 568, the two fertilizer titles above read the same on the verdict's two cards, and the keypad's heading stops before the word that differs. Only the verdict's sentence, the highlighted row or her own words tell them apart.

## 2027-01-08, a second review, at a953260

The code hasn't changed since the review above, so its findings stand. I looked elsewhere, and found two more bugs, both small. Neither alters a mark, a place or a flag.

### What I tried

All of it was on the released page in Chromium, with emulated touch, and none on a real phone. Apart from what's listed further down, it held up.

- The network: opening offline by `index.html` or with a query, a server that hangs or gives 404 or 503, a slow script, plain HTTP, and two copies of the site on one host. The two copies share one sheet.
- Upgrades: a sheet made in each of three older builds (e506867, 3096b9e and 47019c2), opened in this one, changed, and then used offline and after a restart.
- Killing the browser three times running, just after a mark, after an Undo, and after erasing the sheet and half typing a list. Also coming Back to the page after another tab changed it.
- Typing as a phone's keyboard does, with a word half composed when she taps Next, Undo, Add or Save, or reloads. Also half an emoji, control characters, the browser's own undo, and marking by keyboard.
- Keys tapped 0 to 300 ms apart, swipes over the keys, and a screen shortened by the phone's keyboard.
- Dark mode, forced colors, zoom, printing, the chart's labels, and the real clipboard and download, with names that look like numbers or dates.

### Bugs

**1. Undo erases words that she wrote on an earlier visit to the keypad, and can't bring back words that she deletes.**

- Input: Start a sheet with Ants and Bees. Mark Ants 7, 7, 7, 7, give it the words "six tanks", and close the keypad. Look at Ranking, and go back to Marks. A minute later, open Ants, type a stray "x" after the words, and tap Undo.
- Right: The words are "six tanks" again. She had finished writing them, and the "x" was a separate change. Undo does keep the two visits apart if she gives Bees a mark in between.
- Seen: All the words go, and nothing brings them back. If she instead deletes the words by mistake on the second visit, Undo says "Undid your words about Ants", but they stay empty. Tapping it again blanks Ants' Interview mark.

**2. The chart cuts the first letters off names in capitals.**

- Input: At 390 by 844, add "HOT WATER ON MOLDS", "ICE WATER ON MOLDS" and "TAP WATER ON MOLDS". Finish all three, and open Drift.
- Right: Each label can be read. README.md says that the chart "cuts a long name to a part that no other has, or else shows it whole".
- Seen: The labels run off the chart's lower edge, and read "T WATER ON MOLDS", "E WATER ON MOLDS" and "P WATER ON MOLDS". At 360 by 740, "MAGNETS AND WORMS" reads "GNETS AND WORMS".

### For the owner to decide

I saw each of these. README.md allows them, or is silent.

- **When the runners-up are tied, the order of the rows decides who gets a second look at the prize.** Add Ants, Bees and Clay, and set one prize place. Mark Ants 9, 9, 9, 9. Mark Bees 9, 9, 9, 8, and prefer Ants. Mark Clay 8, 9, 9, 9, and answer "Too close to call". It's "Ready to hand in", though Clay is "=2", a point behind, and was never set beside Ants. With the same marks and answers, but Clay's row above Bees', that second look is due. Should every project in the place below get one?
- **The spreadsheet doesn't say that a prize is unchecked.** With Clay's row above Bees' in that case, the message ends with "Not compared" and "- Ants and Clay". The spreadsheet has no sign of it, so the organizers only know if she chose the message.
- **Marking a project afresh erases the drift that it showed.** Mark Ants 7, 7, 7, 7 and Bees 6, 6, 6, 6, and prefer Bees. Blank all of Bees' marks, and give it 8, 8, 8, 8. Drift goes from "Leaning a little harder" to "Holding steady", and counts that pick as steady. A ticket asked for this, but the page doesn't tell her.
- **Undo can't be taken back.** It's beside the menu, and acts at once. Just after she adds a typed list, one tap on it removes every project, and the form no longer has the list.
- **Zooming the page hides the names in the grid.** At 260 pixels wide, which is a 390-pixel phone at 150%, the sample's flagged rows read "P…", "L…" and "B…". At 195, or 200%, no name shows at all. And held sideways at 740 by 280, the sample's grid shows its heading and no row.
- **Printing Ranking gives only what fits on one page.** With 30 projects, the list is longer than the paper, and there's no second page. The page doesn't offer printing, but a judge at a laptop may try it.
