// The traffic on the cables.
import shading { Rgb, smoothstep }
import ../sea/world { World }

// What the shaders know of a stream. `emphasis` is 1 unless a connection has been singled out.
pub data Flow { color: Rgb, emphasis: F32, length: F32, age: F32, phase: F32, glow: F32 }

pub fn flows(world: World) -> List<Flow> {
  world.streams.values().map(it => Flow {
    color: it.hue.color(),
    emphasis: 1,
    length: it.length,
    age: it.age,
    phase: it.phase,
    glow: it.glow,
  })
}

// Where a connection comes in the list of flows.
pub fn position_of(world: World, id: Int) -> i32 {
  i32(world.streams.keys().find(id) else panic("every connection has a stream"))
}

// Goes from 0 to 1 as the traffic lands on its new route.
pub fn Flow.settled(self) -> F32 { smoothstep(0.9, 1.9, @age) * @glow }
