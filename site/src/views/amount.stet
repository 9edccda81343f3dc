// A small change in depth, as a table's cell shows it.
import ../figures

pub view Amount(nanometers: Int?, otherwise: Str) {
  if nanometers is some(amount) {
    {figures.small_change(amount)}
  } else {
    <span class="muted">{otherwise}</span>
  }
}
