// The network, and everything that moves on and around it. Nothing here touches the GPU.
import ../rules/network { Network }
import ../rules/service { Service }
import ./hues
import ./layout { Layout }
import ./stream { Stream }

// `streams` has one for each connection, under the same id. `revision` goes up whenever the service
// changes, so that what's drawn from it can be kept until then.
pub type World {
  pub readonly service: Service,
  pub readonly layout: Layout,
  pub readonly streams: Map<Int, Stream> = Map(),
  pub readonly revision: Int = 0,
  time: F64 = 0.0,
}

pub fn World.new(network: Network) -> World {
  var world = World { service: Service(network, []), layout: Layout(network) }
  world.steer_traffic()
  world
}

// The time for shaders, which starts again each hour so that it stays exact as an F32.
pub fn World.clock(self) -> F32 { F32(@time - (@time / 3600.0).floor() * 3600.0) }

pub fn World.step(edit self, seconds: F32) {
  @time += seconds
  for _, edit flow in @streams { flow.step(seconds) }
}

fn World.steer_traffic(edit self) {
  for id, _ in @service.network.connections {
    route = @service.carrier(id)
    hue = hues.least_used(@streams.values().map(it => it.hue))
    @streams[id] = Stream(hue, @layout.trace(route))
  }

  @revision += 1
}
