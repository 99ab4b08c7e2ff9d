// The gauges and buttons along the bottom of the window.
import icons { Icon }
import ../commands { Command }
import ../frame_loop
import ../picture
import ../play
import ../rules/blade { capacity }
import ../rules/forces { bearing, grip, most_grip, weight }
import ../rules/machine { BladeSetting }
import ./command_button { CommandButton }
import ./words { cubic_meters, tonnes }

data Readings { bearing: Int = 0, grip: Int = 0, effort: Int = 0, load: Int = 0 }

fn take_readings() -> Readings {
  earth = play.game.job.earth
  machine = play.game.job.fleet.driven() else return Readings {}
  Readings {
    bearing: bearing(earth, machine.pose),
    grip: grip(earth, machine.pose),
    effort: machine.effort,
    load: earth.load(machine.id),
  }
}

pub view Dashboard() {
  <footer class="dashboard">
    <Gauges/>
    <MachineButtons/>
    <PageButtons/>
  </footer>
}

view Gauges() {
  live now = take_readings()

  <dl class="gauges">
    <Gauge
      label="Ground bears"
      reading={tonnes(@now.bearing)}
      level={@now.bearing}
      mark={weight}
      most={weight * 5 / 2}
    />
    <Gauge
      label="Tracks grip"
      reading={tonnes(@now.grip)}
      level={@now.grip}
      mark={@now.effort}
      most={most_grip}
    />
    <Gauge
      label="On the blade"
      reading={cubic_meters(@now.load)}
      level={@now.load}
      mark={0}
      most={capacity}
    />
  </dl>
}

// The bar turns red when its level is short of the mark.
view Gauge(label: Str, reading: Str, level: Int, mark: Int, most: Int) {
  <div class="gauge" class.short={level < mark} class.tight={mark <= level < mark * 5 / 4}>
    <dt>{label}</dt>
    <dd>{reading}</dd>
    <dd class="bar" aria-hidden="true">
      <span class="level" style.width="{min(level * 100 / most, 100)}%"></span>
      if mark > 0 {
        <span class="mark" style.left="{min(mark * 100 / most, 100)}%"></span>
      }
    </dd>
  </div>
}

table blade_label(setting: BladeSetting) -> Str {
  :raised  => "Raise"
  :level   => "Level"
  :digging => "Dig"
}

view MachineButtons() {
  live is_hooked = play.game.job.fleet.hooked is not none
  live can_hook = play.game.job.fleet.in_reach() is not none
  live blade = play.game.blade

  <div class="row">
    <div class="segmented" role="group" aria-label="Blade">
      for setting in BladeSetting.all {
        <CommandButton command={:blade(setting)} aria-pressed={@blade == setting}>
          {blade_label(setting)}
        </CommandButton>
      }
    </div>
    <CommandButton
      command={:chain}
      class="chain"
      class.primary={@can_hook and not @is_hooked}
      disabled={not (@can_hook or @is_hooked)}
    >
      <Icon name={icons.link}/>
      if @is_hooked { "Unhook" } else { "Hook chain" }
    </CommandButton>
  </div>
}

view PageButtons() {
  <div class="row toggles">
    <Toggle label="Foreman" command={:foreman} is_on={play.game.has_foreman()}>
      <Icon name={icons.hard_hat}/>
    </Toggle>
    <Toggle label="Survey" command={:survey} is_on={picture.viewing.shows_survey}>
      <Icon name={icons.layers}/>
    </Toggle>
    <Toggle label="Zoom" command={:zoom} is_on={picture.viewing.is_zoomed}>
      <Icon name={icons.zoom_in}/>
    </Toggle>
    <Toggle label="Fast" command={:fast} is_on={frame_loop.is_fast}>
      <Icon name={icons.fast_forward}/>
    </Toggle>
    <CommandButton command={:logbook} class="ghost" aria-label="Logbook">
      <Icon name={icons.book_open}/>
      <span class="caption">"Logbook"</span>
    </CommandButton>
    <CommandButton command={:help} class="ghost icon" aria-label="How to play">
      <Icon name={icons.info}/>
    </CommandButton>
  </div>
}

view Toggle(label: Str, command: Command, is_on: Bool, children: view()) {
  <CommandButton command={command} class="ghost" aria-label={label} aria-pressed={is_on}>
    children()
    <span class="caption">{label}</span>
  </CommandButton>
}
