// Keeps the network in the browser, and the same in all its tabs.
import storage
import ../rules/network { Network }
import ../rules/planner
import ../sea/logbook { Logbook }
import ../sea/opening
import ./ocean

// Each tab follows what the others save, or its next change would undo theirs.
live saved =
  storage.slot("network", Logbook(opening.network()), on.outside_change: follow_other_tab())

pub fn save(network: Network) { @saved.set(Logbook(network)) }

fn saved_network() -> Network { @saved.value.rebuild() else opening.network() }

// The breaks aren't saved, so opening the page counts as their repair.
pub fn first_network() -> Network { planned_with_no_cuts(saved_network()) }

task save_first_routes {
  if saved_network() != ocean.world.service.network { save(ocean.world.service.network) }
}

// A tab that has only opened, and saved this network as it will be once it's mended, is no reason
// to clear the breaks here.
fn follow_other_tab() {
  if @saved.value != Logbook(planned_with_no_cuts(ocean.world.service.network)) {
    ocean.show(saved_network())
  }
}

fn planned_with_no_cuts(take network: Network) -> Network {
  planner.plan(edit network)
  network
}
