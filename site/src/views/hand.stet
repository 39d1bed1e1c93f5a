// Your hand, with a card for each queen that's still at home.
import ../session/current
import ../session/picks
import ./ant { Ant }

pub view Hand(is_enabled: Bool) {
  <div class="hand" role="group" aria-label="Your hand">
    for number in 1..=current.hand { <Card number={number} is_enabled={is_enabled}/> }
  </div>
}

// A card picks up itself and all those before it. The last one that's up can be put down again.
view Card(number: Int, is_enabled: Bool) {
  <button
    class="plain queen"
    aria-label="Queen {number}"
    aria-pressed={number <= picks.queens}
    disabled={not is_enabled}
    on.click={picks.set_queens(if number == picks.queens { number - 1 } else { number })}
  >
    <span class="rank">{number}</span>
    <Ant has_wings={true}/>
  </button>
}
