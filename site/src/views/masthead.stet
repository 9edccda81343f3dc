// The bar along the top of the page.
import icons { Icon }
import ../commands { Command }
import ../figures
import ../store
import ../voice
import ./backups { BackupReminder }

pub view Masthead() {
  <header id="masthead" class.at-work={store.on_bench is not none}>
    <p><img src="/icon.svg" alt=""/><span>"Mirror Grinding Companion"</span></p>
    if store.on_bench is some(current) {
      // Up here it's in sight on any screen, and neither covers a key nor moves one.
      <BackupReminder current={current}/>
      <button
        class="mirror"
        aria-label={Command.show_mirrors.label}
        on.click={commands.run(:show_mirrors)}
      >
        <strong>{current.name}</strong>
        <span class="muted wide-only">{figures.design(current.goal)}</span>
        <Icon name={icons.chevron_down}/>
      </button>
      <Tool command={:toggle_voice} aria-pressed={voice.is_on}>
        <Icon name={if voice.is_on { icons.volume_2 } else { icons.volume_x }}/>
      </Tool>
      <Tool command={:show_help}><Icon name={icons.keyboard}/></Tool>
    }
  </header>
}

view Tool(command: Command, children: view(), ...button) {
  <button
    class="ghost icon"
    aria-label={command.label}
    data-tip={command.label}
    on.click={commands.run(command)}
    ...
  >
    children()
  </button>
}
