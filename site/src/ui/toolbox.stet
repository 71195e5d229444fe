// The choice of tool, with a line on how to use it.
import icons { Icon }
import ../rules/routes { Cable, StrandCount }
import ../sea/hand { Tool }
import ./controls
import ./words

table label_of(tool: Tool) -> Str {
  :anchor => "Anchor"
  :cable  => "Cable"
  :link   => "Link"
}

table hint_for(tool: Tool) -> Str {
  :anchor => "Drag across a cable to cut its whole trench."
  :cable  => "Draw from city to city, along the trenches."
  :link   => "Drag from one city to another to connect them."
}

pub view Toolbox() {
  <div class="toolbox">
    <div class="segmented" role="group" aria-label="Tool">
      for tool in Tool.all {
        <button aria-pressed={controls.tool == tool} on.click={controls.take_up(tool)}>
          match tool {
            :anchor => <Icon name={icons.anchor}/>
            :cable => <Icon name={icons.cable}/>
            :link => <Icon name={icons.spline}/>
          }
          {label_of(tool)}
        </button>
      }
    </div>
    if controls.moving is some(cable) {
      <Moving cable={cable}/>
    } else {
      <p class="hint">
        if controls.first_city is some(city) {
          "From {city.title} to which city?"
        } else {
          {hint_for(controls.tool)}
        }
      </p>
      if controls.tool == :cable {
        <WaysOn/>
        <Thickness
          label="Strands in a new cable"
          chosen={controls.strands}
          on.choose={controls.set_strands(value)}
        />
      }
    }
  </div>
}

// The focus brings the keyboard to the cable's cities, and a small panel back to its top.
pub fn begin_move(cable: Cable) {
  controls.begin_move(cable)
  Window.focus("moving")
}

view Moving(cable: Cable) {
  <section id="moving" class="moving" aria-labelledby="moving-title" tabindex="-1">
    <h2 id="moving-title">"Moving the {cable.from.title} – {cable.to.title} cable"</h2>
    if controls.first_city is some(city) {
      <p class="hint">"Draw on from {city.title}."</p>
      <WaysOn/>
    } else {
      <p class="hint">"Draw its new course from either city to the other."</p>
      <div class="trenches">
        for city in [cable.from, cable.to] {
          <button class="plain" on.click={controls.choose(city)}>"Start at {city.title}"</button>
        }
      </div>
    }
  </section>
}

// This is the keyboard's way to draw. The group takes the focus when a pressed button goes.
view WaysOn() {
  tip = controls.cable_tip else return

  if controls.ways_on.is_empty() { return }
  <div class="trenches" role="group" aria-label="The cable’s next trench" tabindex="-1">
    <span class="hint">"Or go by"</span>
    for trench in controls.ways_on {
      <button class="plain" on.click={controls.steer(trench)}>{words.way_from(tip, trench)}</button>
    }
  </div>
}

pub view Thickness(label: Str, chosen: StrandCount, on.choose: StrandCount) {
  <div class="segmented" role="group" aria-label={label}>
    for count in 2..=6 by 2 {
      <button class="small" aria-pressed={chosen == count} on.click={on.choose(count)}>
        "{count} strands"
      </button>
    }
  </div>
}
