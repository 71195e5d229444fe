// What the open details of a connection name, which the chart points out too.
import ../rules/atlas { Trench }
import ../rules/exposure
import ../rules/orders
import ../rules/remedy { remedy_for, remedy_once_mended }
import ./controls
import ./ocean

// The cut that's named in the open details, which is ringed along with the weak trenches.
pub live fatal_cut = if controls.focus is some(:connection(id)) {
  exposure.fatal_cut(ocean.service, id)
} else {
  none
}

pub live ringed =
  Trench.all.filter(trench => ocean.weak_trenches.has(trench) or @fatal_cut == trench)

// A cut doesn't change this, so it doesn't set off another search for a remedy.
live network = ocean.service.network

// The remedy that's named in the open details.
pub live open_remedy = match controls.focus {
  some(:connection(id)) if ocean.has_new_orders => remedy_once_mended(@network, id)
  some(:connection(id)) => remedy_for(@network, id)
  else => none
}

pub live remedy_cables = @open_remedy?.cables else []

pub live hindrances =
  @open_remedy.map(it => orders.hindrances(it, @network, ocean.service.cuts)) else []
