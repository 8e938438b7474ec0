// Says that a move at the five tables couldn't be saved, wherever the page is scrolled to.
import ../drawer

pub view Warning() {
  if drawer.is_warning {
    <p role="alert">
      <span>"Your changes couldn't be saved on this device. "</span>
      <button class="link" on.click={drawer.dismiss_warning()}>"Dismiss"</button>
    </p>
  }
}
