# Reviews

## 2027-01-08, after "Let me enter a reading late"

**No bug was found.** The built page was driven in Chromium by keyboard, mouse and touch.

### What was tried

- The ticket's eight cases, and the row of keys at 1280×800 with twelve grits and the reminder.
- 2,400 random steps against a model written for this review: taps, late readings, inspections,
  flips, changes of grit, Backspace and reloads. The counts, the paces and the spells to go agreed.
  "Go finer" never came over pits, and neither it nor "Curve reached" came off the curve.
- Held keys, double taps on "Save reading", and Space after a click on a disabled key or a notice.
  Removing a late reading, or the tap beside it, and putting it back.
- Two tabs, a killed browser, full storage and a damaged save. Backups that were cut short, empty,
  oddly named, dated in the year 9999 or opened twice. Figures typed in four locales.
- The smallest and largest mirrors, 5,000 spells, and a forecast of 31 million spells.

### For the owner to decide

None of these breaks a rule, but each could hurt. The worst is first. Each starts with a new mirror
whose intended depth is 1.000 mm.

1. **A second Enter presses whichever key she last clicked.** Tap 14 times, click the big key once,
   then press D, type 0.3 and press Enter twice. The count is 16. If she last clicked "Flip the
   pieces", it flips, and later spells go to the wrong side. If "Remove last tap", a tap goes. A held
   Enter and a double click on "Save reading" are both harmless. Should this be too?
2. **A late reading isn't compared with a later one.**
   - Tap 15 times and enter 0.3, forgetting "Spells ago". Enter it again with 5. The remark is
     "+0.300 mm over 10 spells", but it's still "35 spells to go", where 19 is right. Nothing says
     that the first reading has to be removed.
   - Enter 0.4 after 20 spells, and then 0.7, for 0.2, with 10 spells ago. There's no warning, and
     the forecast doesn't move. After 0.6 at 30 spells and 0.7 at 35, the pace drops to 0.0 µm and the
     forecast to "Learning your pace".
3. **An old backup takes the bench under the same name.** With Vega at 30 spells, open its backup of
   10. The next tap goes to the copy. Only the counts tell the two apart, and the question before
   deleting either is just "Delete Vega?". Choosing or starting a mirror in one tab also moves every
   other tab's taps to it.
4. **A clean inspection never gets old, and one spell is enough for it.** Tap once, inspect clean, tap
   100 times and enter 1.0: "Go finer", with no new look. Or go from 80 grit straight to 5 µm, tap
   once, inspect clean and enter 1.0: "Ready to polish".
5. **An unreadable save can be downloaded only until another mirror is started.** "Look around with an
   example" is enough. The text is kept in the browser, but the page no longer offers it.
6. **Five unmeasured coarse spells still show "Curve reached".** Start at 1.000 mm and tap five times
   with 60 grit. The advice is "Keep going", while "Likely now" is "Unknown". The rule starts at six.
7. **On a short phone screen, "Save reading" needs a scroll,** as at 375×553, 320×568 or on its side.
   It did before the ticket too. The dialog fits 360×640.
