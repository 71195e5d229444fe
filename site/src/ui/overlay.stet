// The words that lie over the chart.
import shading { Vec2 }
import ../rules/atlas { Place }
import ../sea/chart
import ./state
import ./words

// Each city's name is on the side that has no cables.
table side_of(city: Place) -> Literal {
  :new_york or :miami or :st_johns or :cayenne or :fortaleza => "west"
  :san_juan or :las_palmas or :azores or :bermuda => "south"
  :qaqortoq => "north"
  else      => "east"
}

pub view Labels() {
  <div class="labels">
    for city in atlas.cities {
      <Pinned at={chart.position(city)} class="city {side_of(city)}">
        // The pointer goes through to the chart, so these are for the keyboard.
        <button class="plain" disabled={state.tool == :anchor} on.click={state.choose(city)}>
          {city.title}
        </button>
      </Pinned>
    }
    for trench in state.weak_trenches {
      <Pinned at={chart.bed(trench).middle()} class="weak">
        <span>{words.exposed_at(state.service.network, state.exposures, trench)}</span>
        " exposed at the "
        <b>{trench.title}</b>
      </Pinned>
    }
  </div>
}

view Pinned(at: Vec2, children: view(), ...span) {
  (x, y) = state.lens.on_page(at)
  <span style.left="{x}px" style.top="{y}px" ...>children()</span>
}

const most_losses = 3

pub view News() {
  <div class="news" role="status">
    if words.report(state.service) is some(report) {
      <section class.grave={not report.losses.is_empty()}>
        <h2>{report.headline}</h2>
        if not report.outcome.is_empty() { <p>{report.outcome}</p> }
        for k, loss in report.losses key k {
          if k < most_losses { <p class="loss">{loss}</p> }
        }
        if report.losses.size > most_losses {
          <p class="loss">"And {report.losses.size - most_losses} more."</p>
        }
        <button class="small" on.click={state.mend_all()}>"Mend now"</button>
      </section>
    }
  </div>
}
