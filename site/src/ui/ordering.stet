// Gives the person's orders, and shows the notices that follow them.
import widgets/toasts
import ../rules/orders { Order }
import ../rules/routes { Cable, Connection, StrandCount }
import ../sea/hand { DeadEnd }
import ./advice
import ./controls
import ./ocean
import ./words

pub fn give(order: Order) {
  if ocean.carry_out(order) is some(refusal) { warn(words.why_refused(refusal)) }
}

pub fn refuse(dead_end: DeadEnd) { warn(words.no_way_to(dead_end.city)) }

fn warn(sentence: Text) { toasts.show(sentence, kind: :warning) }

pub fn resize(cable: Cable, count: StrandCount) {
  if count != cable.strands { give(:resize(cable, count)) }
}

// A refusal needs no warning, since the remedy's details already show every hindrance.
pub fn supply_remedy() { _ = ocean.carry_out(:supply(advice.open_remedy else return)) }

pub action raise(cable_id: Int) {
  overlap if running

  Cable { from, to, trenches, strands, .. } =
    copy (ocean.service.network.cables.get(cable_id) else return)
  controls.single_out(none)
  if controls.moving?.id == cable_id { controls.drop() }
  give(:raise(cable_id))
  if await toasts.show_with_button("The cable is raised.", "Lay it again") {
    give(:lay(from, to, trenches, strands))
  }
}

pub action unlink(id: Int) {
  overlap if running

  Connection { from, to, .. } = copy (ocean.service.network.connections.get(id) else return)
  controls.single_out(none)
  give(:unlink(id))
  if await toasts.show_with_button("The connection is removed.", "Link it again") {
    give(:link(from, to))
  }
}
