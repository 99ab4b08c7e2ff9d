// The rescue list, under the site's number, its clock and its scorecard.
import icons { Icon }
import ../livery { livery_of, name_of }
import ../play
import ../rules/earth { fleet_size }
import ../target_finder { targets_of }
import ./command_button { CommandButton }
import ./scorecard { Scorecard }
import ./words { clock, standing }

pub view Roster() {
  live fleet = play.game.job.fleet

  <aside class="roster">
    <h1>"Bulldozer Rescue"</h1>
    <div class="site">
      <p>"Site {play.game.job.number} · {clock(play.game.worked)}"</p>
      <CommandButton command={:restart} class="ghost icon small" aria-label="Start this site again">
        <Icon name={icons.rotate_ccw}/>
      </CommandButton>
      <CommandButton command={:next_site} class="ghost icon small" aria-label="Skip this site">
        <Icon name={icons.skip_forward}/>
      </CommandButton>
    </div>
    <Scorecard figures={play.game.figures()} targets={targets_of(play.game.job.number)}/>
    <ul aria-label="Rescue list">
      for id in 0..fleet_size {
        paint = livery_of(id).paint
        <li class.sunk={@fleet.duties[id] == :sunk}>
          <span
            class="swatch"
            style.background-color="rgb({paint >> 16} {(paint >> 8) & 255} {paint & 255})"
          ></span>
          <b>{name_of(id)}</b>
          " "
          <span class="standing">{standing(@fleet, id)}</span>
        </li>
      }
    </ul>
  </aside>
}
