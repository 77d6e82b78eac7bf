// The buttons along the bottom of the window.
import icons { Icon }
import ../rules/species { Species }
import ./controls { Command }

pub view Toolbar() {
  <div class="toolbar">
    <div class="glass" role="group" aria-label="Spores to sow">
      for species in Species.all {
        <Button label={species.label} command={:choose_spores(species)}>
          <Cap species={species}/>
        </Button>
      }
    </div>
    <div class="glass" role="group" aria-label="What a stroke does">
      <Button label="Rain" command={:choose_tool(:rain)}><Icon name={icons.cloud_rain}/></Button>
      <Button label="Spade" command={:choose_tool(:spade)}><Icon name={icons.shovel}/></Button>
      <Button label="Fork" command={:choose_tool(:fork)}><GardenFork/></Button>
    </div>
    <div class="glass">
      <Button label="Mow" command={:mow}><Icon name={icons.scissors}/></Button>
    </div>
    <div class="glass">
      <Button label="Look below" command={:toggle_below}><Icon name={icons.eye}/></Button>
      <div class="icons-only">
        <Button label="Showers and wild spores" command={:toggle_weather}>
          <Icon name={icons.wind}/>
        </Button>
        <Button label="Pause" command={:toggle_pause}><Icon name={icons.pause}/></Button>
        <Button label="Speed up" command={:toggle_fast}><Icon name={icons.fast_forward}/></Button>
        <Button label="New lawn" command={:start_over}><Icon name={icons.rotate_ccw}/></Button>
        <Button label="Why rings?" command={:toggle_guide}><Icon name={icons.info}/></Button>
      </div>
    </div>
  </div>
}

view Button(label: Str, command: Command, children: view()) {
  <button
    class="ghost"
    aria-label={label}
    aria-pressed={controls.is_on(command)}
    data-tip={label}
    on.click={controls.run(command)}
  >
    children()
    <span>{label}</span>
  </button>
}

view Cap(species: Species) {
  <svg class="cap cap-{species.name}" viewBox="0 0 20 20" aria-hidden="true">
    <path d="M8.4 10h3.2l.6 7.5q-2.2 1.4-4.4 0z" fill="#e9dfc6"/>
    <path d="M1.5 10.5Q2.5 2.5 10 2.5t8.5 8Q10 13.5 1.5 10.5z" fill="currentColor"/>
  </svg>
}

// The icons have only a table fork. This is drawn in their style, and leans as their shovel does.
view GardenFork() {
  <svg class="garden-fork" viewBox="0 0 24 24" aria-hidden="true">
    <path d="M9.5 0h5M12 0v24M7 23v-7q0-3 3-3h4q3 0 3 3v7" transform="rotate(45 12 12)"/>
  </svg>
}
