// The title, the line under it, and the buttons that are there on every screen.
import icons { Icon }
import ../session/current
import ../sound
import ../weeks
import ./damage { DamageNotice }
import ./help { Help }

pub view Masthead() {
  var shows_help = false

  <header
    class="masthead"
    class.opening={current.game.today == 0 and current.game.phase == :scouting}
  >
    <h1>"Flying Ant Day"</h1>
    if damage.shows_notice {
      <DamageNotice/>
    } else {
      <p>
        "Most {if current.layout.has_grounds { "points" } else { "nests" }} wins. "
        "Fly alone and you’re eaten, so guess the day that everyone flies."
      </p>
    }
    <small>"Week {current.week_number}"</small>
    <button class="ghost" aria-label="New week" on.click={weeks.ask_for_new_week()}>
      <Icon name={icons.shuffle}/><span>"New week"</span>
    </button>
    <button class="ghost" aria-label="Sound" aria-pressed={sound.is_on} on.click={sound.toggle()}>
      <Icon name={if sound.is_on { icons.volume_2 } else { icons.volume_x }}/><span>"Sound"</span>
    </button>
    <button class="ghost" aria-label="How to play" on.click={@shows_help = true}>
      <Icon name={icons.circle_question_mark}/><span>"How to play"</span>
    </button>
  </header>
  if @shows_help { <Help on.close={@shows_help = false}/> }
}
