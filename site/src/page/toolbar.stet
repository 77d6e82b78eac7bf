// The buttons along the bottom of the window.
import icons { Icon }
import ../rules/species { Species }
import ./controls

pub view Toolbar() {
  <div class="toolbar">
    <div class="glass" role="group" aria-label="Spores to sow">
      for species in Species.all {
        <Toggle
          label={species.label}
          is_on={controls.spores == species}
          on.click={controls.choose_spores(species)}
        >
          <Cap species={species}/>
        </Toggle>
      }
    </div>
    <div class="glass" role="group" aria-label="What a stroke does">
      <Toggle label="Rain" is_on={controls.tool == :rain} on.click={controls.choose_tool(:rain)}>
        <Icon name={icons.cloud_rain}/>
      </Toggle>
      <Toggle label="Spade" is_on={controls.tool == :spade} on.click={controls.choose_tool(:spade)}>
        <Icon name={icons.shovel}/>
      </Toggle>
    </div>
    <div class="glass">
      <Toggle label="Look below" is_on={controls.shows_below} on.click={controls.toggle_below()}>
        <Icon name={icons.eye}/>
      </Toggle>
    </div>
  </div>
}

view Toggle(label: Str, is_on: Bool, children: view(), ...button) {
  <button class="ghost" aria-label={label} aria-pressed={is_on} ...>
    children()
    <span class="roomy-only">{label}</span>
  </button>
}

view Cap(species: Species) {
  <svg class="cap cap-{species.name}" viewBox="0 0 20 20" aria-hidden="true">
    <path d="M8.4 10h3.2l.6 7.5q-2.2 1.4-4.4 0z" fill="#e9dfc6"/>
    <path d="M1.5 10.5Q2.5 2.5 10 2.5t8.5 8Q10 13.5 1.5 10.5z" fill="currentColor"/>
  </svg>
}
