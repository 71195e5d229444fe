// The panel beside the chart.
import widgets/dialog
import ../rules/network { Network }
import ../sea/opening
import ./controls
import ./goals { Goal }
import ./help { HelpButton }
import ./inspector { Inspector }
import ./ocean
import ./progress
import ./roster { CableList, Roster }
import ./toolbox { Toolbox }
import ./words

pub view Panel() {
  <aside class="panel">
    <header>
      <h1>"Spare Strands " <small>"under the sea"</small></h1>
      <HelpButton/>
    </header>
    <Toolbox/>
    if controls.focus is some(focus) {
      <Inspector focus={focus}/>
    } else {
      <Roster/>
      <p class="sharing">{words.sharing(ocean.service.network)}</p>
      <CableList/>
      <NextGoal/>
    }
    <footer>
      <label>
        <input
          type="checkbox"
          role="switch"
          checked={ocean.sends_repair_ships}
          on.change={ocean.send_repair_ships(checked)}
        />
        "Repair ships"
      </label>
      <label>
        <input
          type="checkbox"
          role="switch"
          checked={ocean.has_trawlers}
          on.change={ocean.allow_trawlers(checked)}
        />
        "Stray trawlers"
      </label>
      <button class="ghost small" on.click={await start_over("Clear the ocean", Network())}>
        "Clear the ocean"
      </button>
      <button class="ghost small" on.click={await start_over("Start over", opening.network())}>
        "Start over"
      </button>
    </footer>
  </aside>
}

fn start_over(verb: Str, network: Network) {
  detail = "The cables and connections that are there now will be lost."
  if await dialog.confirm("{verb}?", detail: detail, is_destructive: true) {
    ocean.start_over(network)
  }
}

view NextGoal() {
  <section class="goal" aria-live="polite">
    <h2>"Things to try " <small>"{progress.goals_met.size} of {Goal.all.size} done"</small></h2>
    if Goal.all.first_where(goal => not progress.goals_met.has(goal)) is some(goal) {
      <p key={goal.name}>{goals.wording(goal)}</p>
    } else {
      <p>"You’ve done them all. The ocean is yours."</p>
    }
  </section>
}
