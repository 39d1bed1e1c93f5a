// The rules, in the player's words.
import icons { Icon }
import widgets/shortcuts
import ../colonies { Colony, hand_size, most_scouts, site_count }
import ../keys
import ../week { queens_per_gull }
import ./sheet { Sheet }

pub view Help(on.close) {
  <Sheet title="How to play" on.close={on.close()}>
    <p class="goal">
      "You have {hand_size} winged queens, and one week. The colony that founds the most nests wins. "
      "A queen flies only once, and one that’s still at home on Sunday night founds nothing."
    </p>
    <div class="rules">
      <Rule icon={icons.cloud_sun} title="Your forecast is yours alone">
        "Each colony has its own, and any of them can be wrong. Three or four days will be fine. "
        "So once four have been fine the rest are certain rain, and once four have been wet the rest "
        "are certainly fine. Rain strands every queen that’s launched."
      </Rule>
      <Rule icon={icons.bird} title="There’s safety in numbers">
        "On a fine day each gull eats {queens_per_gull} queens, and then it’s full. That’s enough to "
        "finish any colony that flies alone."
      </Rule>
      <Rule icon={icons.flag} title="Sites are scarce">
        "The lawn has {site_count} for the whole week, and survivors that find none are stranded. "
        "Losses and sites are shared in proportion, and a lot settles the odd ones."
      </Rule>
      <Rule icon={icons.footprints} title="Scouts signal, or bluff">
        "Each morning everyone sends up to {most_scouts} at once. A busy pavement draws rivals out. "
        "If others fly and you launch fewer queens than you sent scouts, yours are trusted less."
      </Rule>
    </div>
    <ul class="rivals" aria-label="Your rivals">
      for rival in Colony.all[1..] {
        <li><b style.color={rival.color}>{rival.title}</b>{rival.character}</li>
      }
    </ul>
    <details class="wide-only">
      <summary>"Keys"</summary>
      <shortcuts.Sheet commands={keys.commands}/>
    </details>
  </Sheet>
}

view Rule(icon: icons.Drawing, title: Str, children: view()) {
  <section>
    <h3><Icon name={icon}/>{title}</h3>
    <p>children()</p>
  </section>
}
