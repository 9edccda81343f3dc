// The bar along the top of the page.
import icons { Icon }
import ../commands { Command }
import ../figures
import ../store

pub view Masthead() {
  <header class.at-work={store.on_bench is not none}>
    <p><img src="/icon.svg" alt=""/><span>"Mirror Grinding Companion"</span></p>
    if store.on_bench is some(current) {
      <button
        class="mirror"
        aria-label={Command.show_mirrors.label}
        on.click={commands.run(:show_mirrors)}
      >
        <strong>{current.name}</strong>
        <span class="muted wide-only">{figures.design(current.goal)}</span>
        <Icon name={icons.chevron_down}/>
      </button>
    }
  </header>
}
