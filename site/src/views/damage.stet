// The notice that a save couldn't be read. A toast would cover a phone's buttons.
import icons { Icon }
import ../session/current

var is_closed = false
pub live shows_notice = current.is_save_lost and not @is_closed

pub view DamageNotice() {
  <div class="damage">
    <span role="alert">
      "Your saved game couldn’t be read. Playing on starts a new week and a new record."
    </span>
    <button class="ghost icon" aria-label="Close notice" on.click={@is_closed = true}>
      <Icon name={icons.x}/>
    </button>
  </div>
}
