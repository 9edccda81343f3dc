# Mirror Grinding Companion

This is a bench log for someone who grinds a telescope mirror by hand. That work takes hundreds of
short *spells* with wet grit, and leaves your hands too messy for notes. So you hit one big key
after each spell, and now and then you measure the hollow or look for pits. The page tells you how
far to turn the glass, learns what each grit and stroke does, and advises whether to keep going,
flip the pieces or go finer. It also forecasts when you'll reach the curve and be ready to polish.

It runs in the browser, with no server. It's written in Stet, whose pages are experimental, and it
has been tried only in Chromium.

## Starting it

You need Stet, and node 22.15 or later. Run `stet run --watch` in this folder, and open
http://127.0.0.1:8080. To put it on a host, `stet release` writes the site to site/dist.

## At the bench

Describe your mirror and tick the grits that you have, or press "Look around with an example". Then
use the keyboard, or the same keys on the screen.

| Key | What it does |
|-|-|
| **Space** | Counts a spell. The dial then shows where to turn the mark on the mirror's edge. |
| **D** | Enters a *reading*, which is the hollow's depth in millimeters. |
| **P** | Enters an *inspection*, which is the pits that you see under a magnifier. |
| **F**, **S** | Say that you've flipped the pieces, or changed stroke. |
| **G** | Changes to the next grit, when that's advised. You can also press any grit on the screen. |
| **Backspace** | Removes the last tap. The log at the foot of the page can remove any entry. |
| **M** | Lists your mirrors, to start, edit, back up or delete one. |
| **V**, **?** | Speak the prompts aloud, or show the help. |

### From a new mirror to its first forecast

1. Name the mirror Vega, give it a diameter of 160 and a focal ratio of 10, and leave the rest. The
   form says that it needs a hollow "1.000 mm deep, give or take 0.020 mm".
2. Press "Start grinding". The forecast is "Learning your pace".
3. Press Space. The big key counts 1, and the dial says "Turn 90° clockwise".
4. Press Space five more times. The advice becomes "Measure the depth".
5. Press D, type 0.12 and press Enter. Six spells have made 0.120 mm, and 0.880 mm is left. So the
   advice is "Keep going", and the forecast is "44 spells to go".

## The rules

Three rules come from the brief, in SPEC.md, and are in bold where they apply.

### The curve and the kit

The intended depth is D² / 16F for a diameter D and a focal length F, across the whole face and to
the nearest micron. Its tolerance is your chosen percentage of that, rounded down to a micron, and
is never under 0.01 mm. A depth within tolerance is *on the curve*. Lengths are in millimeters only.

A mirror's *kit* is the grits that you tick from 60, 80, 120, 180, 220 and 320 grit and 25, 15, 12,
9, 5 and 3 µm. Those of 220 grit or coarser are *coarse*, and shape the curve. A kit needs one of
15 µm or finer. The default kit, which older saves and backups also get, leaves out 180 grit and 25,
12 and 3 µm. A mirror starts with 80 grit, or else with the kit's coarsest.

Editing a mirror changes only its name, its curve and its kit. The bench shows the kit, and marks
any other grit that's in use or has spells, which you can still choose.

### Spells and turns

Each grit is a *stage*, with its own count. Two quick taps both count, and the page asks whether
that was a slip. A held key counts once. The screen stays awake for half an hour after a tap.

Any twelve spells in a row send the mirror's mark to all twelve hours of the clock. The hours follow
the count of all spells, so after removing a tap whose turn you made, go by the hour and not the
angle.

**Removing a mistaken tap changes that stage's count by exactly one and refreshes the forecast.**
Backspace takes the latest spell, whatever has followed it. "Put it back" returns a removed entry to
its place in its own mirror's log, once, even if you've recorded more since.

### Readings

A reading never replaces another, and never adds, removes or changes a spell. So a mistyped one
counts until you remove it. The dialog remarks on the change since the reading before, and warns of
a big jump.

If you measured earlier, give "Spells ago", which is how many spells you've tapped since, with any
grit. Type it or use its − and + keys. It starts at 0 each time, and empty means 0. Anything but a
whole number up to the mirror's spells is refused, with the reason. It counts back through the log
as it is when you save, so a removed tap isn't counted.

Such a late reading counts everywhere as taken then, after anything else from that pause, though its
"When" in the log is the time that you typed it. It keeps its place when other entries are removed
or put back, and one that's put back into the same pause goes before it. The *latest* reading is the
one that stands last in the log. A late reading's remark and warning are those that you'd have had
at the time, so nothing tells you if it disagrees with a later reading.

### Paces

A *set-up* is a grit, a stroke and which disk is on top. Its *pace* is how much one spell changes
the depth. A *stretch* is the work between one reading and the next.

**Progress between two measurements is credited only to spells recorded between them.** If a stretch
mixes set-ups, each spell gets its known pace, and the rest goes to those with none, or else to all.
Those shares are in whole nanometers. A stretch teaches a pace for each set-up in it, unless both
sides had spells of unknown pace. A pace takes three measured spells, and follows the last three
stretches that taught it. The table of paces shows it to 0.1 µm.

The *rule of thumb* is that the mirror on top deepens the hollow, and the tool on top flattens it. A
pace that follows this rule is *trusted* at once, and the forecast and the advice go only by trusted
paces. The page doesn't ask for your gauge's step, and allows for one of up to 0.05 mm. So a pace
that's zero or goes against the rule isn't trusted until that set-up, used alone, has lost more than
0.05 mm or gone 20 spells without headway. Within 0.05 mm of the tolerance, 220 grit gets 40 spells
and finer grits get 60.

### The forecast

The likely depth is the latest reading, moved on by the spells since. The spells to go are the
fewest that take it to the intended depth with the set-up in use, and then the forecast is "Probably
there". Only a reading on the curve brings "Curve reached".

These are what you'd get by hand, with nothing rounded until the end, if the stretches that taught
the pace and the spells since the reading all used one set-up. In mixed work, what each set-up has
made since the reading is rounded to a nanometer.

After six coarse spells since the latest reading that have no trusted pace, "Depth unknown" replaces
the spells to go or "Curve reached". It has no time, date, forecast line or "Now" dot, and the
advice is always "Measure the depth". Up to five such spells can still show "Curve reached", though
"Likely now" is "Unknown".

A spell's time is the median of the last 30 gaps between taps that were from 10 seconds to 20
minutes long, or the longer of the middle two. Up to two hours of work gets a time of day. More gets
a date, by your spells a day over the last four weeks. There's no date until a day after your first
tap, or for more than two years ahead.

### The advice

You're told to deepen the hollow only if it last measured shallow, and to flatten it only if it
measured deep. The side that's advised does that, by its trusted pace or else the rule of thumb. If
you flip when you're told to, you aren't told to flip straight back. After six spells since the
latest reading with no trusted pace, you aren't told to go on deepening or flattening, though you
may be told to go on smoothing.

If neither side is getting you closer, you're told to change your approach. Slow progress isn't such
a stall, but over 500 spells to go to the curve brings a warning to check the reading. Both suggest
a coarser grit only if the kit has one. After five jumps across the tolerance with no reading in it,
the page suggests a finer gauge, shorter spells or a wider tolerance.

**A finer grit is never advised while the latest inspection shows leftover pits.** You can always
change grit yourself, and are asked first if pits remain. You're told to move on when all of these
hold:

- The latest reading is on the curve, though some makers leave the last tenth for the next grit.
- The latest inspection is clean, and at the grit in use. It may be any number of spells old.
- The last spell before that inspection used this grit, and so did every spell since. One is enough,
  even if you skipped grits to get there.

If you've ground since the latest reading, the page may ask for another first. It always does if one
of those spells was coarse and has no trusted pace. "Go finer" names the kit's next finer grit, and
with none it's "Ready to polish".

### From the curve to polish

A *run* is an unbroken series of spells with one grit. Its inspections are those at its grit, after
its first spell and before the next run's. It teaches a length if the latest reading before it is on
the curve and its last inspection is clean. That length is its spells before that inspection. The
*usual length* is the median of the mirror's lengths, or the longer of the middle two. With none
it's 30, and the counts below are called a guess.

"Curve reached" has two counts. "With this grit" is zero if the latest inspection allows going
finer. Otherwise it's the usual length, less the latest run's spells if that run is of the grit in
use. But it's at least the spells until the next inspection, and at least one. "To polish" adds the
usual length for each finer grit in the kit, and gets a time and a date.

The spells to go have one line for those finer grits alone. No other message has these counts, a
total of zero isn't shown, and they never affect the advice.

### Keys and dialogs

Outside the mirror form and a yes-or-no question, each press of Space counts one spell and records
nothing else, even with Shift, Ctrl or Alt. So use Enter to press a button that has the focus. Space
also closes a dialog, and if you had typed a figure there, a notice says that it wasn't saved. The
letter keys do nothing with a Russian keyboard layout.

A click or touch that misses a dialog's controls never loses what you've typed, or stops its keys
working. The keyboard and the pad go on typing in the figure that you last chose. A press outside
does nothing once you've typed anything in the depth, "Spells ago" isn't 0, or you've changed the
mirror form. Otherwise it closes any dialog but a yes-or-no question. If you press "Put it back"
while the mirror form has a figure that it can't read, Stet clears that field and quotes it in a
notice.

After a dialog closes, Enter does nothing until you've chosen a key again, by Tab or a click. Tab
goes on from the start of the row of keys.

That row stays where it is on the screen when you press one of its keys, and through the dialog that
this opens. The page scrolls to make up for a change in the advice or the forecast, or at its top
leaves a gap until the next change. The row can still move for a key on the keyboard, or in a window
so tall that the page can't scroll any further down. At 1280×800 it's whole without a scroll, even
under "Go finer" and its two counts.

On a phone, "Put it back" can lie over "Enter pits" if you've scrolled the row to the top. On a
screen under about 600 pixels high, "Save reading" needs a scroll.

### Saving and backups

The mirrors are saved only in this browser, which may clear them. So once a mirror has 50 more
spells than at its last backup, or 50 with none, a reminder offers to download one. It covers no key
and takes no focus. A download from there or from the list of mirrors clears it, whether or not you
keep the file. An opened backup and the example start as backed up, and a save with no record of a
backup counts as never backed up.

A backup opens as another mirror and never replaces one. It takes the bench under its original's
name, so only their counts tell the two apart. A mirror is deleted only after a yes to a question
with its name, which doesn't tell them apart either.

If the saved mirrors can't be read, an alert offers to download that text unchanged. The offer goes
once you start another mirror, even the example. After a browser crash, a tap in the first instant
can lose the latest taps, which are still being recovered.

All tabs share one bench, so choosing or starting a mirror in one moves the others' taps to it.
Saving a mirror form that was left open undoes another tab's edit of that mirror. Reload your tabs
after an update, since one from before "Spells ago" stops saving once another has saved a late
reading.

## What is proved, and what is only tested

`stet prove --thorough` checks the proofs, and `stet test --thorough --scripts` runs the tests.

The proofs cover the calculations, for every log, but don't rule out a crash. These are proved to be
as given above:

- **The curve and the kit.** The depth, the tolerance, the first grit and what an edit changes are
  proved. No pace, run or forecast for the curve depends on the kit.
- **Spells and readings.** The turns are proved, and so is where each entry stands after one is
  added, removed or put back. A removed tap takes one from its stage, and leaves no trace in the
  forecast or the advice. A reading changes no spell, and a late one's remark goes by the reading
  before it and the spells between.
- **Paces.** Each spell in a stretch is credited once, the credits add up to the change in depth,
  and the paces come from them alone. A pace is ignored only if it's zero or goes against the rule
  of thumb.
- **The forecast.** The spells to go are the fewest that close the gap, and you get them whenever
  your set-up is closing it by the rule of thumb, from a known depth off the curve. With one set-up
  since the reading, they and "Probably there" are exact, if its trusted pace leads to the curve and
  has at least a micron of credit. "Curve reached" needs a reading on the curve. Neither it nor the
  spells to go outlasts the sixth coarse spell of unknown effect, and "Depth unknown" never comes
  sooner or with any advice but to measure.
- **The advice.** Its first paragraph is proved. You're told to move on only when the three
  conditions hold, and so never over leftover pits. You're always told to then, unless a reading
  comes first. You're never sent to a grit outside the kit or past one that's in it, or to polish
  after one coarser than 15 µm.
- **From the curve to polish.** The runs, their lengths and both counts are proved. You're never
  told to go finer while "With this grit" is above zero.
- **Deleting a mirror** takes a yes to a question with its name, and keeps every other mirror.

That a saved log or a backup is in order, and that its kit has a fine enough grit, is checked each
time that it's read.

Everything else is only tested. That includes how the page gives the calculations their figures and
shows their answers, and all of the keys, dialogs, saving and backups. No proof says whether an
entry goes back before or after a late reading from the same pause, what's a big jump, or when a
pace against the rule of thumb has enough evidence. None covers the forecast's other messages, its
times and dates, or the rest of the advice, such as stalls and the other times that it asks for a
reading. The spells until the next inspection, which "With this grit" can't go below, are only
tested too.

Tests compare the log, the forecast, the runs and the counts with plain models. Two simulated makers
also grind with coarse gauges that they misread. One follows the advice from flat glass to polish,
and has to finish within the tolerance plus her gauge's error. The other does as she likes, and her
glass must never be called stalled. Their glass is a simple model, and no real maker has tried the
advice.

The spoken words are tested, but not their sound. Keeping the screen awake was only tried by hand,
as were the limits for phones, keyboard layouts, old tabs and crashes.

## The code

- site/src/rules has the rules and their claims, with no vars or views. The brief's three rules are
  quoted at their claims, on `progress_of`, `Mirror.outlook` and `Journal.remove`. fairness.stet and
  latest.stet define what the claims speak of, apart from the code.
- site/src/store.stet saves the mirrors, and commands.stet is what the keys do.
- site/src/presses keeps stray presses from doing harm. Draw any new dialog in its `BenchDialog`.
- site/src/views draws the page.

It uses Stet's look, data table, dialogs, toasts, tabs, tooltips, shortcuts, file button and icons.
Some parts that might fit were left. The data table's footer and its "Sort by" have the browser's
lists, which keep Space for themselves while they're open, as does menus.Select, so buttons take
their place. The kit is twelve checkboxes and not a MultiSelect, so that all of it is in sight and
wet hands needn't type. The mirrors are in a dialog and not a menu, because each has several
buttons. extra/undo goes back through whole copies in order, but here any one entry is removed or
put back while later taps stay.
