// The words at the foot of the page.
import ./keys { KeySheet }

pub view Guide(...footer) {
  <footer ...>
    <section>
      <h2>"How it works"</h2>
      <p>
        "A hundred dice start in tray A. A shake rolls every die that's in a tray, and each one "
        "stays or takes the chute for its face. No die moves twice in a shake, and none leaves the "
        "pan. The bell rings as soon as the pan holds enough."
      </p>
      <p>
        "To lay a chute, drag one of a tray's six faces to another tray or the pan, or pick its way "
        "in the grid. A run that's still silent after 60 shakes is given up, and counts as late."
      </p>
    </section>
    <section>
      <h2>"Why a chain keeps better time"</h2>
      <p>
        "A die has no memory, so one tray empties as radium decays: half of its dice are gone in "
        "four shakes. To last for thirty, it has to wait for the very last six. You have a hundred "
        "dice, and are timing just one."
      </p>
      <p>
        "In a chain, each die needs several sixes, and its good and bad luck partly cancel. The dice "
        "come down as a wave, and the bell can ring in the thick of it, where no single die matters."
      </p>
    </section>
    <section class="keys">
      <h2>"Keys"</h2>
      <KeySheet/>
    </section>
  </footer>
}
