// The words that lie over the chart.
import browser
import shading { vec2 }
import ../rules/atlas { Place }
import ../sea/chart
import ./advice
import ./controls
import ./news
import ./ocean
import ./patches
import ./placards
import ./viewport
import ./words

pub view Labels() {
  live arranged = placards.arrange(viewport.lens, ocean.weak_trenches, advice.ringed)

  <div class="labels">
    <svg class="tethers" aria-hidden="true">
      for placard in @arranged {
        placards.Placard { middle, tether, .. } = placard
        <line x1={F64(tether.x)} y1={F64(tether.y)} x2={F64(middle.x)} y2={F64(middle.y)}/>
      }
    </svg>
    for city in atlas.cities { <CityName city={city}/> }
    for placard in @arranged {
      middle = placard.middle
      <span class="weak" style.left="{middle.x}px" style.top="{middle.y}px">
        <span>{words.exposed_at(ocean.service.network, ocean.exposures, placard.trench)}</span>
        " exposed at the "
        <b>{placard.trench.title}</b>
      </span>
    }
  </div>
}

// The pointer goes through to the chart, so the button is for the keyboard.
view CityName(city: Place) {
  var label: HTMLElement? = none

  fn show() {
    if @label is some(label) {
      viewport.show_city(city, vec2(F32(label.offset_width), F32(label.offset_height)))
    }
  }

  (x, y) = viewport.lens.on_page(chart.position(city))

  <span
    class="city {patches.side_of(city).name}"
    style.left="{x}px"
    style.top="{y}px"
    on.mount={@label = element}
  >
    <button
      class="plain"
      disabled={controls.tool == :anchor}
      on.click={controls.choose(city)}
      on.focus={show()}
    >
      {city.title}
    </button>
  </span>
}

pub view News() {
  live report = words.report(ocean.service)
  live shape =
    @report.map(it => news.shape_of(it, ocean.service.cuts.size, viewport.lens)) else :full

  <div class="news {@shape.name}" role="status">
    if @report is some(report) {
      is_grave = not report.losses.is_empty()
      <section class.grave={is_grave}>
        <h2>{report.headline}</h2>
        <div>
          if @shape == :full {
            if not report.outcome.is_empty() { <p>{report.outcome}</p> }
            for k, loss in news.abridged(report.losses) key k { <p class="loss">{loss}</p> }
          } else {
            <p class.loss={is_grave}>{report.in_brief()}</p>
          }
        </div>
        <button class="small" on.click={ocean.mend_all()}>"Mend now"</button>
      </section>
    }
  </div>
}
