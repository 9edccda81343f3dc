// The advice and the forecast.
import icons { Icon }
import locale
import widgets/shortcuts
import ../commands { Command }
import ../figures
import ../rules/advice { Advice }
import ../rules/counts { Counts }
import ../rules/gauge
import ../rules/journal { Entry }
import ../rules/mirror { Mirror, Outlook }
import ../rules/rhythm
import ../wording

// The color can be read from further away than the words.
table tone(given: Advice) -> Literal {
  :keep_shaping(_) or :keep_smoothing(_)      => "steady"
  :go_finer(_) or :polish                     => "onward"
  :flip_to(_) or :flip_to_hold or :stalled(_) => "stop"
  :measure(_) or :inspect                     => "stop"
}

pub view Guidance(current: Mirror, outlook: Outlook) {
  live advised = wording.of_advice(outlook.advice, current.in_use, current.kit)
  live expected = wording.of_forecast(outlook.forecast, current.goal.depth())

  <div class="guidance">
    <section class="panel advice {tone(outlook.advice)}" aria-live="polite">
      <h2>"Advice"</h2>
      <strong>{@advised.headline}</strong>
      <p>{@advised.detail}</p>
      if gauge.keeps_missing(current.journal.entries, current.goal) {
        <p class="alert warning">{wording.about_missed_tolerance(current.goal.leeway())}</p>
      }
      if outlook.forecast.is_very_slow() {
        <p class="alert warning">{wording.about_slow_progress(current.in_use.grit, current.kit)}</p>
      }
      if outlook.advice is :go_finer(next) {
        <button
          class="primary"
          aria-label="Change to {next.label}"
          on.click={commands.run(:go_finer)}
        >
          "Change to {next.label}"
          <shortcuts.KeyCaps keys={Command.go_finer.keys()}/>
        </button>
      }
    </section>
    <section class="panel forecast">
      <h2>"Forecast"</h2>
      <strong>{@expected.headline}</strong>
      <p>{@expected.detail}</p>
      if outlook.forecast is :spells_left(spells) {
        <TimeLeft entries={current.journal.entries} spells={spells}/>
      }
      if outlook.counts is some(left) {
        <ToPolish entries={current.journal.entries} left={left}/>
      }
    </section>
  </div>
}

view ToPolish(entries: [Entry], left: Counts) {
  if left.this_grit is some(spells) {
    <dl class="counts">
      <div><dt>"With this grit"</dt><dd>{spells.with_commas()}</dd></div>
      <div><dt>"To polish"</dt><dd>{left.total().with_commas()}</dd></div>
    </dl>
    if left.is_guess {
      <small class="guess">"These counts are a guess, until a run teaches a length."</small>
    }
    <TimeLeft entries={entries} spells={left.total()}/>
  } else {
    <p class="finer">{wording.about_finer_grits(left)}</p>
  }
}

view TimeLeft(entries: [Entry], spells: Int) {
  var now = Clock.now()

  task follow_the_clock {
    restart on spells

    loop {
      @now = Clock.now()
      await sleep(1m)
    }
  }

  <ul>
    if rhythm.spell_time(entries) is some(usual) {
      <li>
        <Icon name={icons.hourglass}/>"About {figures.bench_time(usual * spells)} at the bench"
      </li>
    }
    match rhythm.finish(entries, spells, @now) {
      some(:this_sitting(at)) => <li>
        <Icon name={icons.flag}/>
        <span>
          "By " <time datetime="{at}">{locale.moment_time(at)}</time> " if you carry on now"
        </span>
      </li>
      some(:later_day(at)) => <li>
        <Icon name={icons.flag}/>
        <span>
          "Around " <time datetime="{at}">{locale.moment_date(at)}</time> " at your recent rate"
        </span>
      </li>
      none => {}
    }
  </ul>
}
