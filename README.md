# Mirror Grinding Companion

A big-key bench log for grinding a telescope mirror. It counts your spells, tells you how far to
turn the glass, learns what each grit and stroke does, and forecasts when you'll reach the curve
and be ready to polish. It runs in the browser, with no server, and keeps your mirrors there.

It's written in Stet, whose pages are experimental. It has been tried only in Chromium.

## The owner's rules

- **Backups.** The mirrors are only in this browser, which may clear them. So once a mirror has at
  least 50 more spells than at its last backup, or 50 with none, the bench shows a reminder with a
  button that downloads one. That button and the one in the list of mirrors both clear it, also after
  a reload. It covers no key and takes no focus. An opened backup and the example start as backed
  up, and a mirror that was saved with no record of a backup counts as never backed up. If the saved
  mirrors can't be read, the alert offers to download that text, unchanged.
- **Slow progress isn't a stall.** But while the forecast is over 500 spells, a warning under the
  advice says that this is very slow. It suggests checking the reading or, if your kit has one, a
  coarser grit. That's only for the curve, and never for the count to polish.
- **A reading doesn't replace the one before it.** A mistyped one sets the pace until you remove it.
- **Mixed stretches teach a pace,** and **the gauge's step isn't asked for.** The trial lengths and
  the five jumps are as given under "What the brief left open".
- **Each mirror has a kit,** ticked in the mirror form from 60, 80, 120, 180, 220 and 320 grit and 25,
  15, 12, 9, 5 and 3 µm. It needs one of 15 µm or finer. The default, also for old saves and backups,
  leaves out 180 grit and 25, 12 and 3 µm. A mirror starts with 80 grit, or else the kit's coarsest.
  "Go finer" names the kit's next finer grit, and with none it's "Ready to polish". A coarser grit is
  suggested only if the kit has one. The bench shows the kit, and marks any other grit that's in use
  or has spells, which can still be chosen. Changing the kit changes no entry, count or pace, nor the
  grit in use.
- **A run** is an unbroken series of spells with one grit. Its inspections are those at its grit,
  after its first spell and before the next run's. It teaches a length if the latest reading before
  it is within tolerance and its last inspection is clean. The length is its spells before that
  inspection. The *usual length* is the median of the mirror's lengths, or the longer of the middle
  two. With none it's 30, and the counts are called a guess.
- **"Curve reached" has two counts.** *With this grit* is zero if the latest inspection allows going
  finer. Otherwise it's the usual length, less the latest run's spells if that run is of the grit in
  use, but at least the spells until the next inspection, and at least one. *To polish* adds the usual
  length for each finer grit in the kit, and gets a time and a date. "Spells to go" has one line for
  those finer grits alone. No other message has these counts, and a total of zero isn't shown.
- **Under "Depth unknown"** the advice is "Measure the depth", and the chart has no "Now" dot.
- **A reading can be entered late.** The depth dialog's "Spells ago" is how many spells you've tapped
  since you measured, whatever their grit. It's 0 each time the dialog opens, and empty means 0. It's a
  whole number up to all of the mirror's spells, and anything else is refused with the reason. The
  reading counts as taken then, after anything else from that pause: in the log, the chart, the advice
  and the forecast, and in the dialog's remark and its warning of a big jump. Its "When" is the time
  that you typed it, and it's removed like any other. D, a figure and Enter save a reading as of now.
  Entering a reading never adds, removes or changes a spell.
- **The spells to go, and the change to "Probably there", are what you'd get by hand** from the
  readings, with nothing rounded until the end, for deepening and flattening alike. That's where each
  stretch that taught the pace used one set-up, and every spell since the latest reading used it too.
  Mixed work is rounded: a mixed stretch is shared out in whole nanometers, and so is what each
  set-up has made since the reading. The table of paces shows them to 0.1 µm.
- **A click or touch that misses a dialog's controls** never loses what you've typed there, or stops
  its keys working. Typing goes on in the figure that you last chose. A press outside does nothing
  once you've typed in the depth, "Spells ago" isn't 0, or you've changed the mirror form. Otherwise
  it closes any dialog but a yes-or-no question. If you press "Put it back" while the mirror form has
  a figure that it can't read, Stet clears that field and quotes it in a notice.
- **After a dialog closes, Enter does nothing** until you've chosen a key again, by Tab or a click.
  Tab goes on from the start of the row of keys.
- **The row of keys stays where it is on the screen** when you press one of them there, and through
  the dialog that it opens, however the advice and the forecast change. The page scrolls to make up
  the difference, or at its top leaves a gap until the next change. The limit is a window so tall
  that the page can't scroll any further down: there, longer advice still pushes the row down. The
  keyboard's shortcuts don't scroll the page, so they may move the row.
- **At 1280×800 the row of keys is whole** without a scroll under "Go finer" and its two counts.

## Using it

Give your mirror's diameter and focal ratio and tick your grits, or look around with the example.
Then use the keyboard, or the same keys on the screen.

- **Space**, after each spell. The dial shows where to turn the mirror's mark.
- **D** enters the hollow's depth, and **P** the pits that you see under a magnifier. If you
  measured earlier, Tab to "Spells ago" and type it, or press its − and + keys. The pad on the screen
  types into whichever figure you last chose.
- **F** says that you've flipped the pieces, and **S** that you've changed stroke. Press a grit to
  change to it, or **G** when a finer one is advised.
- **Backspace** removes the last tap. Any entry can be removed from the log at the foot of the page.
- **V** speaks the prompts aloud, and **?** is help. **M** lists your mirrors, to back one up or
  change its curve or its kit.

Outside the mirror form and a yes-or-no question, each press of Space counts one spell and records
nothing else, even with Shift, Ctrl or Alt. So use Enter to press a button that has the focus. In
the depth, pits and help dialogs and the list of mirrors, Space also closes the dialog. If you had
typed a figure, a notice says that it wasn't saved. The tables have buttons for their rows per page
and their order, since a list that's open would keep Space for itself.

    stet run --watch    # serves the page
    stet prove --thorough && stet test --thorough --scripts
    stet release        # writes the site to site/dist

## The rules that it keeps

The proofs cover the calculations. That the keys, dialogs and forms hand them the right figures for
the right mirror, and that the page words and draws their answers rightly, is only tested. Nor do the
proofs rule out a crash.

A *set-up* is a grit, a stroke and which disk is on top. Its *pace* is how much one spell changes the
depth. The *rule of thumb* is that the mirror on top deepens the hollow, and the tool on top flattens
it. A pace that follows that rule is *trusted* as soon as it's learned, and any other needs more
evidence. The *latest* reading is the one that stands last in the log, whenever you typed it.

**Progress between two measurements is credited only to spells recorded between them.** It's proved
that:

- Each spell between two neighboring readings is credited once, and those credits add up to the
  change in depth. With no spells between the two, nothing is credited.
- The change is divided, and the paces are learned from those credits alone, as given under "What the
  brief left open". So a spell before the first reading or after the latest has no part in any pace.
- The forecast and the advice use those paces. They ignore one only if it's zero or goes against the
  rule of thumb.
- The spells to go are the fewest that close the estimated gap. You get them whenever the latest
  reading is out of tolerance and your set-up is closing the gap by the rule of thumb, unless it's
  "Depth unknown".
- If every spell since that reading used one set-up, whose pace leads to the curve, is trusted and
  comes from at least a micron of credit, that pace isn't rounded. The spells to go with it are
  exactly the fewest that close the gap, and "Probably there" comes just when that many are done.

When such a pace has enough evidence to be trusted is only tested. A test also works the forecast out
from drawn readings alone.

**Entering a reading never adds, removes or changes a spell.** This is proved, and so is that:

- A reading is saved if its "Spells ago" is from 0 to the mirror's spells. Otherwise nothing changes.
- It stands with just that many spells after it, and after all else from that pause. Every other
  entry stays as it was, and in its order.
- A late reading's remark is worked out from the reading before that place, and the number of spells
  between the two.

The warning of a big jump is only tested. One test compares a late reading's paces, advice, forecast
and chart with those of the same reading entered on time.

**A finer grit is never advised while the latest inspection shows leftover pits.** This is proved,
for polishing too. It's proved that you're told to move on only when all of these hold:

- The latest reading is within tolerance.
- The latest inspection is clean, and at the grit in use. It may be any number of spells old.
- The last spell before that inspection used this grit, and so did every spell since. One is enough.

It's also proved that you *are* then told to move on, unless you've ground since the latest reading
and the page asks for another. It always asks if one of those spells used 220 grit or coarser with no
trusted pace. When else it asks is only tested.

**You're never sent to a grit outside your kit, or past one that's in it.** It's proved that:

- "Go finer" names the kit's next finer grit. "Ready to polish" comes only when there's none, and
  never after a grit coarser than 15 µm.
- Editing a mirror changes only its name, curve and kit.
- No pace, run or forecast for the curve depends on the kit.

That a coarser grit is suggested only if you have one is only tested.

**Only an inspection finishes a grit.** It's proved that:

- Under "Curve reached", "With this grit" is at least one until an inspection allows going finer.
  You're never told to go finer while it's above zero.
- The two counts, where they appear and when they're called a guess are as in the owner's rules. They
  have no effect on the advice.

The spells until the next inspection, which "With this grit" can't go below, are only tested.

**A run's length counts only its own spells, before its clean inspection.** It's proved that each
spell is in just one run, and that the lengths and the usual length are as in the owner's rules. A
test also compares the runs and the counts with a plain model.

**Removing a mistaken tap changes that stage's count by exactly one and refreshes the forecast.**
It's proved that:

- The tap's stage loses one, and every other count and entry stays as it was.
- "Remove last tap" takes the latest spell, whatever readings and inspections have followed it.
- The forecast, the advice, the runs and the counts keep nothing of a removed tap. They depend only on
  the log as it stands, the intended curve, the kit and the set-up in use.
- "Put it back" adds only an entry that was removed from that mirror, and only once. The entry returns
  to its place among those that were there, even if you've recorded more since.

If you've meanwhile entered a late reading just where that entry was, the entry goes back before the
reading. That isn't proved. One test compares the page with a plain list after each random step.

**You're never shown "Curve reached" or spells to go after six unmeasured coarse spells of unknown
effect.** Those are spells since the latest reading that used 220 grit or coarser and have no trusted
pace. This is proved. So is that "Depth unknown" never comes sooner, and that its advice is "Measure
the depth". That it has no time, date, forecast line or "Now" dot, and replaces no other message, is
only tested.

**Deleting a mirror removes the one that you were asked about, and no other.** It's proved that a
mirror is deleted only after a yes to a question with its name, and that every other mirror is kept.
But two mirrors can share a name, as an opened backup does with its original, and the question doesn't
tell them apart.

These are proved as well:

- Any twelve spells in a row send the mirror's mark to all twelve hours of the clock, and the angle
  that's prompted gets it there from the hour before. The hours follow the count, so after removing
  a tap whose turn you made, go by the hour and not the angle.
- The intended depth is D² / 16F, to the nearest micron. Its tolerance is the chosen percentage of
  that, rounded down to a micron, and never under 0.01 mm.
- You're told to deepen the hollow only if it last measured shallow, and to flatten it only if it
  measured deep. The side that's advised does that, by its trusted pace or else the rule of thumb.
- You aren't told to go on deepening or flattening once six spells since the latest reading have no
  trusted pace. You may still be told to go on smoothing.
- If you flip the pieces when you're told to, you aren't told to flip straight back.
- "Curve reached" is shown only if the latest reading is within tolerance.

The forecast's other messages, its times and dates, the rest of the advice, two tabs at once, saving,
backups and their reminder are only tested. So are near misses, Enter after a dialog and the row of
keys staying put. Space is tried on each control of the bench, its tables and its dialogs, and on a
notice. The spoken words are tested, but not their sound. Keeping the screen awake, for half an hour
after each tap, was only tried by hand. That a saved log or a backup is in order, and that its kit has
a fine enough grit, is checked each time that it's read.

A simulated maker follows the advice from flat glass to polish, on two mirrors of about 150 mm. Her
gauges step by 0.001 to 0.05 mm, round to the nearest step or down, and are misread by up to
0.012 mm. She has to finish within the tolerance plus her gauge's own error. She has the default kit,
and with a fine gauge also tries all twelve grits and a kit of four. Her glass is a simple
model, and no real maker has tried the advice. A second simulated maker changes set-up and measures
whenever she likes. Her glass moves by at least 4 µm a spell, and must never be called stalled.

## What the brief left open

- A stage is a grit. Lengths are in millimeters only.
- The intended depth is D² / 16F, across the whole face.
- The curve is finished before a finer grit is advised, though some makers leave the last tenth for
  the next grit. You can always change grit yourself, and are asked first if pits remain.
- A pace belongs to a grit, a stroke and a side. It takes three measured spells, and follows the
  last three stretches between readings that taught it. In a mixed stretch, each spell gets its known
  pace, and the rest goes to those with none, or else to all. A stretch in which both sides were new
  teaches no pace.
- A gauge may step by as much as 0.05 mm. So a pace that's zero, or that goes against the rule that
  the disk on top becomes hollow, isn't trusted until that set-up, used alone, has lost more than a
  step or gone 20 spells without headway. Within a step of the tolerance, 220 grit gets 40 spells
  and finer grits 60. The table shows such a pace, but the forecast and the advice ignore it.
- A tolerance can lie between two steps of a gauge. After five jumps across it with no reading in
  it, the page suggests a finer gauge, shorter spells or a wider tolerance.
- A spell's time is the median of the last 30 usable gaps between taps, or the longer of the middle
  two. A gap is usable if it's from 10 seconds to 20 minutes.
- Up to two hours of work gets a time of day, and more gets a date, by your spells a day over the
  last four weeks. There's no date until a day after your first tap, or for more than two years ahead.
- "Depth unknown" asks for a reading in place of any other advice, so also of "Flip the pieces" and
  "Look for pits". The chart's line to the "Now" dot goes with the dot.
- The advice on a stall, like the warning, leaves out "a coarser grit" if the kit has none.
- 180 grit is coarser than 220, so it counts as shaping the curve and gets a trial of 20 spells.
- A late reading's remark and warning are those that you'd have had at the time. They go by the
  readings before it and the paces known then, and don't compare it with a later reading.
- "Spells ago" counts back through the log as it is when you save, so a removed tap isn't counted.
  The reading then keeps its place among the other entries, whichever are removed or put back.
- Two quick taps both count, and the page asks whether that was a slip. A held key counts once.
- A backup opens as another mirror, and never replaces one. A mirror counts as backed up once its
  download starts, since the page can't tell whether you kept the file.

## The code

site/src/rules has the rules and their claims, with no vars or views. There, fairness.stet defines
credit and paces for the claims, and mirror.stet has the claims about what the page is given to show.
store.stet saves the mirrors, commands.stet is what the keys do, focus.stet keeps stray presses from
doing harm, and site/src/views draws the page.

It uses Stet's look, data table, dialogs, toasts, tabs, tooltips, shortcuts, file button and icons.
Some parts that might fit were left. The data table's footer and its "Sort by" have the browser's
lists, and an open menus.Select takes keys for itself too, so buttons take their place. The kit is
twelve checkboxes and not a MultiSelect, so that all of it is in sight and wet hands needn't type.
The mirrors are in a dialog and not a menu, because each has several buttons. extra/undo goes back
through whole copies in order, but here any one entry is removed or put back while later taps stay.
