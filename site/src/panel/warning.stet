// Says that a move at the five tables couldn't be saved, wherever the page is scrolled to.
import ../sampler_drawer

pub view Warning() {
  if sampler_drawer.is_warning {
    <p role="alert">
      <span>"Your changes couldn't be saved on this device. "</span>
      <button class="link" on.click={sampler_drawer.dismiss_warning()}>"Dismiss"</button>
    </p>
  }
}
