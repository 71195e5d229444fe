// The words that lie over the chart.
import browser
import shading { vec2 }
import ../rules/atlas { Place }
import ../sea/chart
import ./advice
import ./controls
import ./ocean
import ./placards { NewsShape }
import ./viewport
import ./words { Report }

pub view Labels() {
  live arranged = placards.arrange(viewport.lens, ocean.weak_trenches, advice.ringed)

  <div class="labels">
    <svg class="tethers" aria-hidden="true">
      for placard in @arranged {
        placards.Placard { middle, tether, .. } = placard
        <line x1={F64(tether.x)} y1={F64(tether.y)} x2={F64(middle.x)} y2={F64(middle.y)}/>
      }
    </svg>
    for city in atlas.cities { <CityName city={city}/> }
    for placard in @arranged {
      middle = placard.middle
      <span class="weak" style.left="{middle.x}px" style.top="{middle.y}px">
        <span>{words.exposed_at(ocean.service.network, ocean.exposures, placard.trench)}</span>
        " exposed at the "
        <b>{placard.trench.title}</b>
      </span>
    }
  </div>
}

// The pointer goes through to the chart, so the button is for the keyboard.
view CityName(city: Place) {
  var label: HTMLElement? = none

  fn show() {
    if @label is some(label) {
      viewport.show_city(city, vec2(F32(label.offset_width), F32(label.offset_height)))
    }
  }

  (x, y) = viewport.lens.on_page(chart.position(city))

  <span
    class="city {placards.side_of(city).name}"
    style.left="{x}px"
    style.top="{y}px"
    on.mount={@label = element}
  >
    <button
      class="plain"
      disabled={controls.tool == :anchor}
      on.click={controls.choose(city)}
      on.focus={show()}
    >
      {city.title}
    </button>
  </span>
}

const most_losses = 3

// The first few losses, and a count of the rest.
fn abridged(losses: [Text]) -> List<Text> {
  if losses.size <= most_losses { return losses }
  losses[..most_losses] + ["And {losses.size - most_losses} more."]
}

// The news of several cuts is always in full, since it tells who took a shared strand.
fn shape_of(report: Report) -> NewsShape {
  if ocean.service.cuts.size > 1 { return :full }
  letters = ([report.outcome] + abridged(report.losses)).join(" ").char_count()
  placards.news_shape(viewport.lens, letters)
}

pub view News() {
  live report = words.report(ocean.service)
  live shape = @report.map(shape_of) else :full

  <div class="news {@shape.name}" role="status">
    if @report is some(report) {
      is_grave = not report.losses.is_empty()
      <section class.grave={is_grave}>
        <h2>{report.headline}</h2>
        <div>
          if @shape == :full {
            if not report.outcome.is_empty() { <p>{report.outcome}</p> }
            for k, loss in abridged(report.losses) key k { <p class="loss">{loss}</p> }
          } else {
            <p class.loss={is_grave}>{report.in_brief()}</p>
          }
        </div>
        <button class="small" on.click={ocean.mend_all()}>"Mend now"</button>
      </section>
    }
  </div>
}
