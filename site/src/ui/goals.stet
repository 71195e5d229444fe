// Things to try, which lead from a first cut to a whole network of one's own.
import ../rules/atlas { Place }
import ../rules/network { Network }
import ../rules/service { Service }

pub const thrifty_kilometers = 35_000

pub type Goal = swing | crowd | protect | bermuda | everywhere | thrift

pub table wording(goal: Goal) -> Text {
  :swing      => "Drag the anchor across a shining cable, and watch its traffic find the spare strands."
  :crowd      => "Sharing is safe from one cut, but not two. Cut two trenches so that two backups want the same strand."
  :protect    => "Reykjavík’s cables share a trench. Draw a cable that protects its connection."
  :bermuda    => "Link Bermuda to another city, and give it the cables to be protected."
  :everywhere => "Give all 14 cities a protected connection."
  :thrift     => "Now do that with under {thrifty_kilometers.with_commas()} km of cable."
}

// `before_cut` is how things stood before the person's own cut, if that's what has just happened.
pub fn Goal.is_met(self, service: Service, before_cut: Service? = none) -> Bool {
  claim if self is :swing | :crowd and result {
    before_cut is some(before)
      and any id, _ in service.network.connections { service.fate(id) != before.fate(id) }
  }

  network = service.network
  match self {
    :swing => before_cut is some(before) and service.switched.any(id => not before.switched.has(id))
    :crowd => before_cut is some(before)
      and network.connections.any(
        (id, _) => service.fate(id) is :crowded_out(_) and before.fate(id) is not :crowded_out(_)
      )
    :protect => is_protected(network, :reykjavik)
    :bermuda => is_protected(network, :bermuda)
    :everywhere => atlas.cities.all(city => is_protected(network, city))
    :thrift => Goal.everywhere.is_met(service) and network.kilometers() < thrifty_kilometers
  }
}

fn is_protected(network: Network, city: Place) -> Bool {
  network.connections.any(
    (_, it) => (it.from == city or it.to == city) and it.standing() == :protected
  )
}
