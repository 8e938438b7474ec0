// Each kind of save says when it has failed, whichever table or picnic is open. Neither warning is
// a toast, which would stay after the save had worked.
import ../picnic_drawer
import ../sampler_drawer

const words = "Your changes couldn’t be saved on this device."

// This floats at the foot of the window until it's dismissed. Its apostrophe is a straight one.
pub view TablesWarning() {
  if sampler_drawer.is_warning {
    <p class="floating-warning" role="alert">
      <span>"{words.replace("’", "'")} "</span>
      <button class="link" on.click={sampler_drawer.dismiss_warning()}>"Dismiss"</button>
    </p>
  }
}

// This covers nothing, and can't be dismissed.
pub view PicnicsWarning() {
  if picnic_drawer.is_warning { <p class="alert danger" role="alert">{words}</p> }
}
