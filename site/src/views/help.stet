// The rules, in the player's words.
import icons { Icon }
import widgets/shortcuts
import ../colonies { Colony, hand_size, most_scouts, site_count }
import ../grounds { Ground, Layout, worth }
import ../keys
import ../session/current
import ../week { queens_per_gull }
import ./sheet { Sheet }

table habits(colony: Colony) -> Str {
  :you     => ""
  :kerb    => "It needs little excuse to fly."
  :compost => "It waits for a busy pavement, and then goes in force."
  :rockery => "On average it risks the fewest queens at a time, but a promising day can bring out all twelve."
  :drain   => "It sends three scouts whenever it expects rain."
  :sundial => "It goes by its own forecast, and hardly heeds the scouts."
}

pub view Help(on.close) {
  live commands = keys.commands().filter(it => current.layout.has_grounds or it.id != :next_ground)
  live aim = if current.layout.has_grounds {
    "scores the most points"
  } else {
    "founds the most nests"
  }

  <Sheet title="How to play" on.close={on.close()}>
    <p class="goal">
      "You have {hand_size} winged queens, and one week. The colony that {@aim} wins. "
      "A queen flies only once, and one that’s still at home on Sunday night founds nothing."
    </p>
    <div class="rules">
      <Rule icon={icons.cloud_sun} title="Your forecast is yours alone">
        "Each colony has its own, and any of them can be wrong. Three or four days will be fine. "
        "So once four have been fine the rest are certain rain, and once four have been wet the rest "
        "are certainly fine. Rain strands every queen that’s launched."
      </Rule>
      <Rule icon={icons.bird} title="There’s safety in numbers">
        "On a fine day each gull eats {queens_per_gull} queens, and then it’s full. That’s enough to "
        "finish any colony that flies alone."
      </Rule>
      <Rule icon={icons.flag} title="Sites are scarce">
        if current.layout.has_grounds {
          "The gulls eat from the whole sky first. Then survivors that find no site on their own "
          "ground are stranded, even if another has room. "
        } else {
          "The lawn has {site_count} for the whole week, and survivors that find none are stranded. "
        }
        "Losses and sites are shared in proportion, and a lot settles the odd ones."
      </Rule>
      <Rule icon={icons.footprints} title="Scouts signal, or bluff">
        "Each morning everyone sends up to {most_scouts} at once. A busy pavement draws rivals out. "
        "If others fly and you launch fewer queens than you sent scouts, yours are trusted less."
      </Rule>
      if current.layout.has_grounds { <GroundRules/> }
      <Rule icon={icons.calendar_search} title="Look up a day">
        "Click or tap a day in the row of days to open its page. Once a day has been flown, that "
        "shows every colony’s forecast, its scouts and bluffs, and what became of its queens."
      </Rule>
    </div>
    <ul class="rivals" aria-label="Your rivals">
      for rival in Colony.all[1..] {
        <li><b style.color={rival.color}>{rival.title}</b>"{rival.character}. {habits(rival)}"</li>
      }
    </ul>
    <details class="wide-only">
      <summary>"Keys"</summary>
      <shortcuts.Sheet commands={@commands}/>
    </details>
  </Sheet>
}

view GroundRules() {
  <Rule icon={icons.flower} title="Land away from the crowd">
    for ground in Ground.all {
      "The {ground.title} has {Layout.three_grounds.sites.on(ground)} sites, at "
      "{worth(:three_grounds, ground)} points a nest. "
    }
    "Each day your queens all fly to one ground, chosen in secret. A full one can’t be chosen."
  </Rule>
  <Rule icon={icons.map_pin} title="Scouts mark a ground">
    "Everyone sees which, and if others fly, it’s also a bluff to launch at another. A rival marks "
    "the Patio on a forecast of 90%, the Flowerbed on 70% and otherwise the Lawn, or the roomiest if "
    "that’s full. Kerb, Compost and Sundial fly where they marked. Rockery, Drain and any rival "
    "without scouts read the marks, and take the ground that promises most."
  </Rule>
}

view Rule(icon: icons.Drawing, title: Str, children: view()) {
  <section>
    <h3><Icon name={icon}/>{title}</h3>
    <p>children()</p>
  </section>
}
