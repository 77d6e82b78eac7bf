// The dialog that explains the rings, and lists the keys.
import widgets/dialog
import widgets/shortcuts
import ./controls

pub view Guide(on.close) {
  <dialog.Dialog class="guide" aria-label="Why rings?" on.close={on.close()}>
    <h2 tabindex="-1" autofocus>"Why do mushrooms grow in rings?"</h2>
    <p>
      "A spore sends threads out in every direction, and they eat the dead litter under the grass. "
      "The middle runs out first and starves, while the edge keeps finding more. "
      "The living edge often feeds the grass a darker green, and after rain it's where the mushrooms rise."
    </p>
    <ul>
      <li>
        "Sow two of a kind near each other. They fuse into one ring, and pool their reserves."
      </li>
      <li>"Sow two different kinds. They stop short, and leave a strip of bare earth."</li>
      <li>"Put the lens over a ring and rain on it. Each mushroom comes out of its reserves."</li>
      <li>"Dig a trench in front of a ring, and watch it break."</li>
      <li>"Mow a ring, then rain on it. The mushrooms come back, since the fungus lives below."</li>
      <li>"Scroll or pinch to look closer. Drag with Shift or two fingers to move about."</li>
    </ul>
    <h3>"Which ring is in my lawn?"</h3>
    <p class="kind">
      <strong>"A band of dead grass, just inside a dark green one. "</strong>
      "That's a Champignon. Its thick mat sheds the rain, so the grass dies of thirst however much "
      "you water it. Make holes with the Fork, or with K under the lens, and then water. "
      "That saves the grass but leaves the fungus alive, and it will kill fresh grass farther out."
    </p>
    <p class="kind">
      <strong>"A band of dark green. "</strong>
      "That's a Blewit or a Parasol. Their threads feed the grass as they digest the litter, and "
      "let the rain through. It does no harm, so there's nothing to do."
    </p>
    <p class="kind">
      <strong>"Just mushrooms. "</strong>
      "That's a Waxcap. Its threads neither feed the grass nor keep it dry, so the ring shows only "
      "after rain. There's nothing to do but enjoy it."
    </p>
    <details>
      <summary>"Keys"</summary>
      <shortcuts.Sheet commands={controls.listed_keys}/>
    </details>
    <footer><button class="primary" on.click={on.close()}>"Back to the lawn"</button></footer>
  </dialog.Dialog>
}
