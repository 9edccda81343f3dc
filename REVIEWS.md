# Reviews

## 2027-01-08, after "Let me enter a reading late"

**No bug was found.** The built page was driven in Chromium by keyboard, mouse and touch.

### What was tried

- The ticket's eight cases, and the row of keys at 1280×800 with twelve grits and the reminder.
- 2,400 random steps against a model written for this review: taps, late readings, inspections,
  flips, changes of grit, Backspace and reloads. The counts, the paces and the spells to go agreed.
  "Go finer" never came over pits, and neither it nor "Curve reached" came off the curve.
- Held keys, double taps on "Save reading", and Space after a click on a disabled key or a notice.
  Removing a late reading, or the tap beside it, and putting it back.
- Two tabs, a killed browser, full storage and a damaged save. Backups that were cut short, empty,
  oddly named, dated in the year 9999 or opened twice. Figures typed in four locales.
- The smallest and largest mirrors, 5,000 spells, and a forecast of 31 million spells.

### For the owner to decide

None of these breaks a rule, but each could hurt. The worst is first. Each starts with a new mirror
whose intended depth is 1.000 mm.

1. **A second Enter presses whichever key she last clicked.** Tap 14 times, click the big key once,
   then press D, type 0.3 and press Enter twice. The count is 16. If she last clicked "Flip the
   pieces", it flips, and later spells go to the wrong side. If "Remove last tap", a tap goes. A held
   Enter and a double click on "Save reading" are both harmless. Should this be too?
2. **A late reading isn't compared with a later one.**
   - Tap 15 times and enter 0.3, forgetting "Spells ago". Enter it again with 5. The remark is
     "+0.300 mm over 10 spells", but it's still "35 spells to go", where 19 is right. Nothing says
     that the first reading has to be removed.
   - Enter 0.4 after 20 spells, and then 0.7, for 0.2, with 10 spells ago. There's no warning, and
     the forecast doesn't move. After 0.6 at 30 spells and 0.7 at 35, the pace drops to 0.0 µm and the
     forecast to "Learning your pace".
3. **An old backup takes the bench under the same name.** With Vega at 30 spells, open its backup of
   10. The next tap goes to the copy. Only the counts tell the two apart, and the question before
   deleting either is just "Delete Vega?". Choosing or starting a mirror in one tab also moves every
   other tab's taps to it.
4. **A clean inspection never gets old, and one spell is enough for it.** Tap once, inspect clean, tap
   100 times and enter 1.0: "Go finer", with no new look. Or go from 80 grit straight to 5 µm, tap
   once, inspect clean and enter 1.0: "Ready to polish".
5. **An unreadable save can be downloaded only until another mirror is started.** "Look around with an
   example" is enough. The text is kept in the browser, but the page no longer offers it.
6. **Five unmeasured coarse spells still show "Curve reached".** Start at 1.000 mm and tap five times
   with 60 grit. The advice is "Keep going", while "Likely now" is "Unknown". The rule starts at six.
7. **On a short phone screen, "Save reading" needs a scroll,** as at 375×553, 320×568 or on its side.
   It did before the ticket too. The dialog fits 360×640.

## 2027-01-08, a second review, where the first didn't look

**Two small bugs were found, both in how the page takes a press.** No wrong credit, forecast or
advice turned up. The built page was driven in Chromium, with phones and touch emulated.

Each case starts with a new mirror, Vega: 160 mm, f/10, 2%, with the default kit and a depth of 0.

### Bugs

1. **On a phone, a second press of "Remove last tap" can flip the pieces or change the stroke.**
   - Input: at 360×640, tap 10 times, enter 0.3, and tap 24 times, two minutes apart. It's "Probably
     there". Scroll until "Remove last tap" is just whole at the foot of the screen. Touch it at
     (90, 560), and a second later touch the same spot.
   - Right: 32 spells, the mirror still on top, and "2 spells to go". She has neither moved her finger
     nor scrolled, so the same press should do the same thing.
   - Seen: the first touch moves the keys down by 83 px. The second flips the pieces, so it's 33
     spells, "Tool on top" and "Learning your pace". The only notice is of a removed spell. Unless she
     sees it, her next spells are logged on the wrong side. At (270, 560) the stroke becomes "Long".
     It also did that at 375×667, 390×844 and 412×915, from a touch on the key's upper third.
2. **Space counts nothing while the log's "Rows per page" list is open.**
   - Input: tap three times, click "Rows per page" at the foot of the log, choose nothing, and press
     Space five times.
   - Right: 8. README.md says that outside the mirror form and a yes-or-no question, each press of
     Space counts one spell.
   - Seen: 3, with no notice. Space counted again after Escape, or once a size was chosen.
   - One press is also lost in a much rarer way. Press Backspace, edit the mirror, type "f/6" as its
     focal ratio, click "Put it back", and press Escape. A notice says "This page has changed". Tab to
     its "Dismiss" and press Space: the notice goes, and no spell is counted.

### For the owner to decide

The first review's seven still stand. These break no rule either, and the worst is first.

1. **A near miss in a dialog loses the entry, with no notice.**
   - Type a depth, and touch just outside the dialog, as under "Save reading". It closes unsaved.
     When Space does that, a notice says so.
   - Press D, click the dialog's heading, type 0.5, and press Enter and then Space. The keys type
     nothing, and the dialog closes with no notice. Likewise press P, click the dialog's margin, and
     press 3 and Space. An earlier clean inspection is then still the latest.
2. **On a phone, "Put it back" can lie over "Enter pits".** At 360×640, scroll the row of keys to the
   top and press "Remove last tap". A touch on the middle of "Enter pits" then puts the tap back.
3. **A tap in the first instant after a crash loses the taps that were being recovered.** Tap five
   times, wait 12 seconds, tap ten times, and kill the browser. Opened again, it shows 5 and then 15.
   Space between the two leaves 6 for good. That gap was about 0.04 s, and 0.2 s with the processor
   slowed six times, so it took a script to hit it.
4. **A mirror form that's left open undoes another tab's change.** Open "Edit Vega" in two tabs. Save
   f/8 in one, and then only a new name in the other. It's f/10 again.
5. **A tab that's still on the release before late readings stops saving** once a newer tab has saved
   one. It loses nothing that was saved, and says that it can't save. But it also says that the mirrors
   "couldn't be read" and offers to set them aside, and doesn't suggest a reload.

### What else was tried

- About 6,000 random clicks, touches and keys at three sizes of screen. Nearly 2,000 presses of Space
  among them were each checked against the saved log, and only the one on "Dismiss" went wrong.
- Eleven simulated makers who followed the page's advice, on mirrors from 50 mm f/20 to 600 mm f/4.
  Five typed their readings up to three spells late. All got to polish within the tolerance.
- Times and dates: just two hours of work and just over, a month away, a clock set back, and taps made
  in a burst to catch up.
- Caps Lock, the number pad, French and German keys, and typing ahead on a slow processor. The letter
  keys do nothing with a Russian layout. Editing a mirror in five locales.
- Sorting the paces, and emptying the last page of the log and of the runs. Notices over each dialog.
- Blocked storage, full storage with two tabs, and Back to a page that another tab had overtaken.
- The row of keys at 1280×800 with a scroll bar, a date, a guess and a grit outside the kit.
- Five mirrors of 2,000 spells and 400 late readings each. A tap took 0.12 s.
