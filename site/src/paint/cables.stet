// The cables, strand by strand. A strand that carries traffic is a solid line in its connection's
// color, a reserved one is dashed in the colors of all that share it, and an unused one is gray.
import gpu
import graphics { RenderPass }
import shading { Rgb, Rgba, abs, floor, fract, rgb, smoothstep }
import ../rules/routes { Cable, holds }
import ../rules/strands
import ../sea/layout { strand_width }
import ../sea/world { Laying, World }
import ./ribbon { Piece }
import ./traffic { Flow }

const dash_length: F32 = 0.9
const laying_speed: F32 = 45
const gap_radius: F32 = 0.9

// `first` is where the cable's strands begin in the list of all strands.
data Sheath { cable_id: i32, first: i32, strands: i32 }

// A strand's tenants are the `count` that begin at `first`. `carried` is the one whose traffic is
// on it, or -1. Each is a position in the list of flows.
data Strand { first: i32, count: i32, is_reserved: Bool, carried: i32 }

pub type Cables {
  pieces: gpu.Buffer<Piece<Sheath>>,
  strands: gpu.Buffer<Strand>,
  tenants: gpu.Buffer<i32>,
}

pub fn Cables.new(world: World) -> Cables {
  var pieces = List<Piece<Sheath>>(), all = List<Strand>(), tenants = List<i32>()
  for id, cable in world.service.network.cables {
    path = world.layout.lines[id]
    sheath = Sheath { cable_id: i32(id), first: i32(all.size), strands: i32(cable.strands) }
    half_width = layout.half_drawn(cable)
    gaps =
      world.breaks.filter(it => cable.trenches.has(it.trench)).map(it => path.approach(it.at).along)
    whole = ribbon.pieces(path, sheath, along => half_width * layout.taper(path, along))
    pieces.append(whole.filter(piece => gaps.all(gap => abs(piece.from.along - gap) > gap_radius)))
    for number in 0..cable.strands { all.push(describe(world, cable, number, edit tenants)) }
  }

  Cables {
    pieces: gpu.Buffer.of(pieces),
    strands: gpu.Buffer.of(all),
    tenants: gpu.Buffer.of(tenants),
  }
}

fn describe(world: World, cable: Cable, number: Int, edit tenants: List<i32>) -> Strand {
  use = strands.use_of(world.service.network, cable.id, number)
  ids: List<Int> = match use {
    :free => []
    :working(id) => [id]
    :reserved(sharers) => sharers
  }

  first = i32(tenants.size)
  tenants.extend(ids.map(id => traffic.position_of(world, id)))
  carried = ids.first_where(id => holds(world.service.carrier(id), cable.id, number))
  Strand {
    first,
    count: i32(ids.size),
    is_reserved: use is :reserved(_),
    carried: carried.map(id => traffic.position_of(world, id)) else -1,
  }
}

// `grain` is the size of a pixel.
pub fn Cables.draw(
  self,
  edit pass: RenderPass,
  flows: gpu.Buffer<Flow>,
  newest: Laying?,
  grain: F32,
) {
  (newest_id, paid_out) = (i32(newest?.id else -1), (newest?.age else 0) * laying_speed)
  blur = grain / strand_width * 0.6
  ribbon.draw(edit pass, @pieces, :alpha, (along, across, sheath) => {
    behind_tip = if sheath.cable_id == newest_id { paid_out - along } else { 99 }
    if behind_tip < 0 { return none }

    // `x` counts strands from one edge of the cable.
    half = F32(sheath.strands) / 2
    x = half + across * (half + 1.5)
    beyond = abs(x - half) - half
    cover = smoothstep(1.5, 0.3, beyond) * 0.55 + smoothstep(0.4 + blur, 0.4 - blur, beyond) * 0.4
    var color = rgb(0.002, 0.005, 0.012)
    if beyond < 0 {
      strand = try @strands.items().get(sheath.first +% floor(x).to_int_clamped(0, 5))
      core = smoothstep(0.3 + blur, 0.3 - blur, abs(fract(x) - 0.5))
      heat = rgb(1.5, 2, 2.5) * smoothstep(14, 0, behind_tip).powi(2)
      color += ((try strand.color(along, @tenants.items(), flows.items())) + heat) * core
    }

    color.with_alpha(cover)
  })
}

fn Strand.color(self, along: F32, tenants: [i32], flows: [Flow]) -> Rgb? {
  if @count == 0 { return rgb(0.03, 0.045, 0.07) }
  turn =
    (fract(floor(along / dash_length) / F32(@count) + 0.01) * F32(@count)).to_int_clamped(0, 99)
  tenant = try flows.get(Int(try tenants.get(Int(@first) +% turn)))
  dash = smoothstep(0.36, 0.26, abs(fract(along / dash_length) - 0.5))
  idle = tenant.color * (tenant.emphasis * (if @is_reserved { dash * 0.24 } else { 0.05 }))
  carried = flows.get(Int(@carried)) else return idle
  idle.mix(carried.color * (carried.emphasis * 0.42), carried.settled())
}
