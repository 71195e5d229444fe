// The panel beside the chart.
import ./inspector { Inspector }
import ./roster { Roster }
import ./state
import ./toolbox { Toolbox }
import ./words

pub view Panel() {
  <aside class="panel">
    <header>
      <h1>"Spare Strands " <small>"under the sea"</small></h1>
    </header>
    <Toolbox/>
    if state.focus is some(focus) {
      <Inspector focus={focus}/>
    } else {
      <Roster/>
      <p class="sharing">{words.sharing(state.service.network)}</p>
    }
    <footer>
      <label>
        <input
          type="checkbox"
          role="switch"
          checked={state.sends_repair_ships}
          on.change={state.send_repair_ships(checked)}
        />
        "Repair ships"
      </label>
      <label>
        <input
          type="checkbox"
          role="switch"
          checked={state.has_trawlers}
          on.change={state.allow_trawlers(checked)}
        />
        "Stray trawlers"
      </label>
    </footer>
  </aside>
}
