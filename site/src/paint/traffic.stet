// The glitter that runs along each connection. A speck has no state of its own, since its number
// and its stream say where it is.
import gpu
import graphics { RenderPass }
import shading { Rgb, Vec2, direction, exp, floor, fract, random, sin, smoothstep, vec2, white }
import ../rules/routes { runs_over }
import ../sea/hand { Focus }
import ../sea/stream { path_size }
import ../sea/world { World }

// Most of these show only during a swing.
const specks_per_flow = 2000
const specks_per_degree: F32 = 1.1

// What the shaders know of a stream. `emphasis` is 1 unless something else is in focus.
pub data Flow { color: Rgb, emphasis: F32, length: F32, age: F32, phase: F32, glow: F32 }

pub fn flows(world: World, focus: Focus?) -> List<Flow> {
  world.streams.map((id, it) => Flow {
    color: it.hue.color(),
    emphasis: if is_in_focus(world, id, focus) { 1 } else { 0.13 },
    length: it.length,
    age: it.age,
    phase: it.phase,
    glow: it.glow,
  })
}

fn is_in_focus(world: World, id: Int, focus: Focus?) -> Bool {
  connection = world.service.network.connections[id]
  chosen_one = focus else return true
  match chosen_one {
    :connection(chosen) => chosen == id
    :cable(chosen) => runs_over(connection.working, chosen) or runs_over(connection.backup, chosen)
  }
}

// Where a connection comes in the list of flows.
pub fn position_of(world: World, id: Int) -> i32 {
  i32(world.streams.keys().find(id) else panic("every connection has a stream"))
}

// Goes from 0 to 1 as the traffic lands on its new route.
pub fn Flow.settled(self) -> F32 { smoothstep(1.2, 2.6, @age) * @glow }

// The paths of all the streams, one after another.
pub type Traffic { from: gpu.Buffer<Vec2>, to: gpu.Buffer<Vec2> }

pub fn Traffic.new(world: World) -> Traffic {
  streams = world.streams.values()
  Traffic {
    from: gpu.Buffer.of(streams.flat_map(it => it.from)),
    to: gpu.Buffer.of(streams.flat_map(it => it.to)),
  }
}

data Corner { uv: Vec2, color: Rgb }

// A speck is drawn as a streak from where it was a moment ago.
data Speck { head: Vec2, tail: Vec2, radius: F32, color: Rgb }

pub fn Traffic.draw(self, edit pass: RenderPass, all: gpu.Buffer<Flow>, time: F32, grain: F32) {
  camera = pass.camera
  pass.draw(
    :triangle_strip,
    4,
    all.size * specks_per_flow,
    :add,
    (corner, number) => {
      flow = try all.items().get(number / specks_per_flow)
      speck = try flow.speck(number, time, @from.items(), @to.items())
      quad = shading.Quad.stroke(speck.tail, speck.head, max(speck.radius, grain * 1.5))
      uv = vec2(if corner < 2 { -1 } else { 1 }, if corner % 2 == 0 { -1 } else { 1 })
      at = quad.center + quad.across * uv.x + quad.down * uv.y
      (camera.project(at), Corner { uv, color: speck.color })
    },
    (_, corner, _) => corner.color.with_alpha(max(exp(corner.uv.length_squared() * -5) - 0.007, 0)),
  )
}

fn Flow.speck(self, number: Int, time: F32, from: [Vec2], to: [Vec2]) -> Speck? {
  (start, luck, lag) = (random(number *% 3), random(number *% 3 +% 1), random(number *% 3 +% 2))
  age = @age - lag * lag * 0.55
  is_extra = F32(number % specks_per_flow) > @length * specks_per_degree
  presence =
    @glow * (if is_extra { smoothstep(0, 0.15, age) * smoothstep(3.4, 1.5, age) * 0.8 } else { 1 })
  if presence <= 0 { return none }

  // Speeds are whole multiples of the phase, so that nothing jumps when that starts again.
  speed = (2 + floor(luck * 4)) * (if number % 2 == 0 { 1 } else { -1 })
  share = fract(start + @phase * speed)
  earlier = shading.saturate(share - speed * 0.07 / @length)
  first = number / specks_per_flow * path_size
  (head, flight) = try place(from, to, first, share, age)
  (tail, _) = try place(from, to, first, earlier, age - 0.018)

  // Traffic spreads out while it's in the water, and drifts apart when its connection goes dark.
  spray = direction(start * 900) * (luck * luck * (flight * 1.8 + (1 - @glow) * 3))
  twinkle = max(sin(time * (3 + lag * 6) + start * 400), 0).powi(12) * lag
  Speck {
    head: head + spray,
    tail: tail + spray,
    radius: (0.2 + twinkle * 0.22) * (if is_extra { 0.6 } else { 1 }),
    color: @color.mix(white, twinkle * 0.4) * ((0.7 + twinkle * 5) * presence * @emphasis),
  }
}

// Where traffic that's this share of the way along is, and how far it is from either path.
fn place(from: [Vec2], to: [Vec2], first: Int, share: F32, age: F32) -> (Vec2, F32)? {
  (before, after) = (try point_of(from, first, share), try point_of(to, first, share))
  amount = stream.progress(age, share)
  flight = shading.abs(sin(amount * 3.14159)) * shading.saturate((after - before).length() * 0.2)
  (stream.swung(before, after, amount), flight)
}

fn point_of(paths: [Vec2], first: Int, share: F32) -> Vec2? {
  exact = share * F32(path_size - 1)
  whole = floor(exact).to_int_clamped(0, path_size - 2)
  (try paths.get(first +% whole)).mix(try paths.get(first +% whole +% 1), exact - F32(whole))
}
