// The details of the connection or the cable that's been singled out.
import icons { Icon }
import ../rules/atlas { Trench }
import ../rules/remedy { Remedy }
import ../rules/routes { Cable, Connection, Leg }
import ../rules/strands
import ../sea/hand { Focus }
import ./advice
import ./controls
import ./ocean
import ./ordering
import ./roster { Badge, Name }
import ./toolbox { Thickness }
import ./words

pub view Inspector(focus: Focus) {
  network = ocean.service.network

  // The section takes the focus when a remedy's button goes.
  <section class="inspector" aria-label="Details" tabindex="-1">
    <button class="ghost small back" autofocus on.click={controls.single_out(none)}>
      <Icon name={icons.arrow_left}/>
      "All connections"
    </button>
    match focus {
      :connection(id) => if network.connections.get(id) is some(connection) {
        <ConnectionDetails id={id} connection={connection}/>
      }
      :cable(id) => if network.cables.get(id) is some(cable) { <CableDetails cable={cable}/> }
    }
  </section>
}

view ConnectionDetails(id: Int, connection: Connection) {
  <h2><Name id={id}/><Badge id={id}/></h2>
  if words.loss(ocean.service, id) is some(loss) { <p class="loss">{loss}</p> }
  if ocean.exposures.get(id) is some(found) { <p class="warning">{words.why_exposed(found)}</p> }

  status = words.status_of(ocean.service, id)

  if status == :at_risk {
    <p class="warning">
      "Until the ocean is mended, its backup is broken or another connection needs it."
    </p>
  }
  if status is :at_risk | :on_backup { <p class="warning">{words.next_cut(advice.fatal_cut)}</p> }
  if connection.working.is_empty() {
    <p>"No cables with a free strand join these cities. Lay one, and it will be routed."</p>
  }
  if advice.open_remedy is some(remedy) { <RemedyDetails remedy={remedy}/> }
  <RouteDetails title="Working" route={connection.working}/>
  <RouteDetails title="Backup" route={connection.backup}/>

  sharers = strands.sharers_with(ocean.service.network, id)

  if not sharers.is_empty() {
    <h3>"Shares spare strands with"</h3>
    <Connections ids={sharers}/>
  }
  <button class="small" on.click={ordering.unlink(id)}>"Remove this connection"</button>
}

// The button comes first, so that a long list doesn't push it out of a small window.
view RemedyDetails(remedy: Remedy) {
  <section class="remedy" aria-label="Remedy">
    <header>
      <h3>"Remedy " <small>"{remedy.kilometers().with_commas()} km"</small></h3>
      <button
        class="primary small"
        aria-describedby="promise"
        disabled={not advice.hindrances.is_empty()}
        on.click={ordering.supply_remedy()}
      >
        "Add the strands"
      </button>
    </header>
    for k, reason in advice.hindrances key k { <p class="warning">{words.why_refused(reason)}</p> }
    <p id="promise">{words.promise(remedy)}</p>
    <ul>
      for cable in remedy.cables key cable.id {
        <li>
          <span>{words.short_name(ocean.service.network, cable)}</span>
          " "
          <b>{words.addition(cable)}</b>
        </li>
      }
    </ul>
  </section>
}

view RouteDetails(title: Str, route: List<Leg>) {
  if route.is_empty() { return }
  <h3>"{title} " <small>{words.itinerary(route)}</small></h3>
  <Trenches trenches={routes.trenches_of(route)}/>
}

view CableDetails(cable: Cable) {
  total = strands.tally(ocean.service.network, cable)

  <h2>"{cable.from.title} – {cable.to.title} cable"</h2>
  <p class="tally">
    "{total.working} working and {total.reserved} reserved, of {cable.strands} strands"
  </p>
  <Thickness
    label="Strands in this cable"
    chosen={cable.strands}
    on.choose={ordering.resize(cable, value)}
  />
  <ol class="strands">
    for number in 0..cable.strands {
      <li>
        match strands.use_of(ocean.service.network, cable.id, number) {
          :free => <small>"Free"</small>
          :working(id) => {
            <small>"Working"</small>
            <Connections ids={[id]}/>
          }
          :reserved(sharers) => {
            <small>
              if sharers.size > 1 { "Shared" } else { "Reserved" }
            </small>
            <Connections ids={sharers}/>
          }
        }
      </li>
    }
  </ol>
  <h3>"Lies in " <small>"{cable.kilometers().with_commas()} km of trenches"</small></h3>
  <Trenches trenches={cable.trenches}/>

  is_whole = ocean.service.cuts.is_empty()

  if not is_whole {
    <p class="warning">{words.why_refused(:move_while_cut)}</p>
  }
  <div class="orders">
    <button class="small" disabled={not is_whole} on.click={toolbox.begin_move(cable)}>
      "Move this cable"
    </button>
    <button class="small" on.click={ordering.raise(cable.id)}>"Raise this cable"</button>
  </div>
}

view Connections(ids: List<Int>) {
  <div class="connections">
    for id in ids { <roster.Link id={id}/> }
  </div>
}

// Each trench is a button that cuts it, or mends it.
view Trenches(trenches: List<Trench>) {
  <div class="trenches">
    for k, trench in trenches key k {
      // A route may go in to a city and out again by the same trench.
      if trenches[..k].has(trench) { continue }
      <button
        class="plain"
        aria-label="Cut the {trench.title}"
        aria-pressed={ocean.service.cuts.has(trench)}
        on.click={ocean.cut_or_mend(trench)}
      >
        <Icon name={icons.scissors}/>
        {trench.title}
      </button>
    }
  </div>
}
