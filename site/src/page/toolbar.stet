// The buttons along the bottom of the window.
import icons { Icon }
import ../rules/species { Species }
import ./controls

pub view Toolbar() {
  <div class="toolbar">
    <div class="glass" role="group" aria-label="Spores to sow">
      for species in Species.all {
        <button
          class="ghost"
          aria-label={species.label}
          aria-pressed={controls.spores == species}
          on.click={controls.choose_spores(species)}
        >
          <Cap species={species}/>
          <span class="roomy-only">{species.label}</span>
        </button>
      }
    </div>
    <div class="glass">
      <button
        class="ghost"
        aria-label="Look below"
        aria-pressed={controls.shows_below}
        on.click={controls.toggle_below()}
      >
        <Icon name={icons.eye}/>
        <span class="roomy-only">"Look below"</span>
      </button>
    </div>
  </div>
}

view Cap(species: Species) {
  <svg class="cap cap-{species.name}" viewBox="0 0 20 20" aria-hidden="true">
    <path d="M8.4 10h3.2l.6 7.5q-2.2 1.4-4.4 0z" fill="#e9dfc6"/>
    <path d="M1.5 10.5Q2.5 2.5 10 2.5t8.5 8Q10 13.5 1.5 10.5z" fill="currentColor"/>
  </svg>
}
