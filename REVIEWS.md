# Reviews

## 2027-01-08, at 02f7cbc

There are two bugs, both in corners. I found no wrong total, place, flag or question.

### What I tried

All of it was on the built page in Chromium, and none on a real phone.

- 18 random mornings of 60 steps, against a model that I wrote for this review. They mixed marks, wipes, answers, circles, withdrawals, removals, prize places, Undo and reloads. After each step I compared the grid, the waiting questions, Drift, the ranking, the message and the spreadsheet. All agreed.
- Double taps on menus, dialogs and the editor at nine screen sizes, and taps beside a panel or a menu. None changed the sheet by accident.
- Two tabs with one frozen, a killed browser, storage that's full, refused or cut short, and replacing the sheet and undoing that.
- Names with formulas, quotes, tabs, markup, emoji and Arabic, the same name twice, and one of 300 letters.
- 60, 300 and 1,000 finished projects. The slowest screen took about a second, at 1,000.

### Bugs

**1. After a failed save, a change in another tab stops this one from ever saving again.**

- Input: Start a sheet with Ants, Bees and Clay, and mark Ants 7, 7, 7, 7. Fill the site's localStorage with other keys. Mark Bees 6, 6, 6, 6 and prefer Ants, which brings up the warning. Remove the other keys. In a second tab, change Ants' Question to 8, and close that tab. Back in the first, mark Clay 5, 5, 5, 5 and prefer Bees. Reload.
- Right: Bees' and Clay's marks are saved, and the warning goes before the reload. README.md says that it stays "until it can" save, and that "each change tries again, and saves the earlier ones too". That's what happens if the second tab changes nothing. It also says that a tab catches up when she comes back to it.
- Seen: The first tab never shows the 8, and saves none of her later changes, though there's room. The warning stays up and still blames the device. After the reload, Ants is 8, 7, 7, 7, and Bees and Clay are blank. She is warned, but whenever the phone drops that tab, she loses all that she has entered in it since the first failed save.

**2. On a small phone that's held sideways, a circle of long titles hides "Pick this one".**

- Input: At 568 by 320, add "The Effect of Different Types of Fertilizer on the Growth of Radishes", "The Effect of Different Types of Fertilizer on the Growth of Beans" and "The Effect of Screen Time on Reaction Speed". Mark Radishes 9, 9, 9, 9. Mark Beans 8, 8, 7, 7, and prefer Radishes. Mark Screen Time 8, 8, 8, 7, and prefer Beans. In the second look, prefer Screen Time to Radishes.
- Right: The button shows. README.md says that it "stays in view there, however long the titles are". The ticket only asked for 320 by 568, where it does.
- Seen: The page says "A pick has to change", but just 2 of the button's 36 pixels show until she scrolls. With the titles of the ticket's case 7, its words are cut in half. It shows whole at 844 by 390.

### For the owner to decide

I saw each of these. README.md allows them, or is silent, but they could hurt a judge or a student.

- **A winner is handed in as flagged, while the page says there's nothing to settle.** Mark Ants 7, 7, 7, 7 and Bees 9, 9, 9, 9, prefer Ants, and withdraw Bees. Ranking says "Ready to hand in". But the message has "Still flagged", the spreadsheet has "yes" for Ants, and both rows have four orange marks. The ticket asks for a plain row, and the brief for a flag that stays. Which should give way?
- **A tab that still runs the last version brings back a disqualified project.** Withdraw Ants in the new page, and give Bees one mark in the old one (47019c2). Ants is first again, with a prize and no notice.
- **A slip of the thumb reads as drift.** Mark Ants 7, 7, 7, 7 and Bees 8, 8, 8, 1, prefer Bees, and correct the 1 to 7. Drift still says "Leaning a little harder".
- **"Too close to call" passes at any gap.** With that answer for 40 against 16, the sheet is "Ready to hand in", and what she hands in doesn't mention it.
- **A sheet that can't be read is replaced at her next key.** I cut the saved text short. The page warns, shows the sample, and drops the warning at her first mark. The text is kept, but the page gives her no way to get it.
- **Renaming one sample project makes the other 13 count as real.** The banner goes, and the next project that she adds joins them, and is compared with Lemon Battery.
- **Titles that begin alike look the same where she changes marks.** At 320 by 568, the two fertilizer titles above read the same on the verdict's two cards, and the keypad's heading stops before the word that differs. Only the verdict's sentence, the highlighted row or her own words tell them apart.
