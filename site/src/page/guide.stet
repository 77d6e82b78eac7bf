// The keyboard's shortcuts, and the dialog that lists them and explains the rings.
import shading { vec2 }
import widgets/dialog
import widgets/shortcuts
import ./controls { Command }

const lens_step: F32 = 24
const pan_step: F32 = 70

// Two presses double the picture's size.
const zoom_step = 1.414

const listed_keys: List<shortcuts.Command<Command>> = [
  shortcut("1", "Champignon spores", :choose_spores(:champignon)),
  shortcut("2", "Waxcap spores", :choose_spores(:waxcap)),
  shortcut("3", "Blewit spores", :choose_spores(:blewit)),
  shortcut("4", "Parasol spores", :choose_spores(:parasol)),
  shortcut("left", "Move the lens left", :move_lens(vec2(-lens_step, 0))),
  shortcut("right", "Move the lens right", :move_lens(vec2(lens_step, 0))),
  shortcut("up", "Move the lens up", :move_lens(vec2(0, -lens_step))),
  shortcut("down", "Move the lens down", :move_lens(vec2(0, lens_step))),
  shortcut("plus", "Look closer", :zoom_at_lens(zoom_step)),
  shortcut("-", "Step back", :zoom_at_lens(1.0 / zoom_step)),
  shortcut("shift+left", "Move the view left", :pan(vec2(pan_step, 0))),
  shortcut("shift+right", "Move the view right", :pan(vec2(-pan_step, 0))),
  shortcut("shift+up", "Move the view up", :pan(vec2(0, pan_step))),
  shortcut("shift+down", "Move the view down", :pan(vec2(0, -pan_step))),
  shortcut("s", "Sow under the lens", :sow_under_lens),
  shortcut("r", "Rain under the lens", :use_under_lens(:rain)),
  shortcut("d", "Dig under the lens", :use_under_lens(:spade)),
  shortcut("k", "Fork under the lens", :use_under_lens(:fork)),
  shortcut("m", "Mow the whole lawn", :mow),
  shortcut("b", "Look below", :toggle_below),
  shortcut("p", "Pause", :toggle_pause),
  shortcut("f", "Speed up", :toggle_fast),
]

// On many keyboards + is typed with Shift, which the listener counts as another key.
pub const keys = listed_keys + [shortcut("shift+plus", "Look closer", :zoom_at_lens(zoom_step))]

fn shortcut(key: shortcuts.Keys, label: Str, command: Command) -> shortcuts.Command<Command> {
  shortcuts.Command { id: command, label, keys: key }
}

pub view Guide(on.close) {
  <dialog.Dialog class="guide" aria-label="Why rings?" on.close={on.close()}>
    <h2 tabindex="-1" autofocus>"Why do mushrooms grow in rings?"</h2>
    <p>
      "A spore sends threads out in every direction, and they eat the dead litter under the grass. "
      "The middle runs out first and starves, while the edge keeps finding more. "
      "The living edge often feeds the grass a darker green, and after rain it's where the mushrooms rise."
    </p>
    <ul>
      <li>
        "Sow two of a kind near each other. They fuse into one ring, and pool their reserves."
      </li>
      <li>"Sow two different kinds. They stop short, and leave a strip of bare earth."</li>
      <li>"Put the lens over a ring and rain on it. Each mushroom comes out of its reserves."</li>
      <li>"Dig a trench in front of a ring, and watch it break."</li>
      <li>"Mow a ring, then rain on it. The mushrooms come back, since the fungus lives below."</li>
      <li>"Scroll or pinch to look closer. Drag with Shift or two fingers to move about."</li>
    </ul>
    <h3>"Which ring is in my lawn?"</h3>
    <p class="kind">
      <strong>"A band of dead grass, just inside a dark green one. "</strong>
      "That's a Champignon. Its thick mat sheds the rain, so the grass dies of thirst however much "
      "you water it. Make holes with the Fork, or with K under the lens, and then water. "
      "That saves the grass but leaves the fungus alive, and it will kill fresh grass farther out."
    </p>
    <p class="kind">
      <strong>"A band of dark green. "</strong>
      "That's a Blewit or a Parasol. Their threads feed the grass as they digest the litter, and "
      "let the rain through. It does no harm, so there's nothing to do."
    </p>
    <p class="kind">
      <strong>"Just mushrooms. "</strong>
      "That's a Waxcap. Its threads neither feed the grass nor keep it dry, so the ring shows only "
      "after rain. There's nothing to do but enjoy it."
    </p>
    <details>
      <summary>"Keys"</summary>
      <shortcuts.Sheet commands={listed_keys}/>
    </details>
    <footer><button class="primary" on.click={on.close()}>"Back to the lawn"</button></footer>
  </dialog.Dialog>
}
