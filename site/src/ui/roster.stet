// The table of connections, and the list of cables.
import fields
import extra/data_table
import ./controls
import ./ocean
import ./words

data Row { id: Int, name: Text, status: Text }
Row is fields.Fields

pub view Roster() {
  live rows = ocean.service.network.connections.map((id, connection) => Row {
    id,
    name: words.name_of(connection),
    status: words.status_of(ocean.service, id).label,
  })

  live columns = [
    data_table.column("name", "Connection"),
    data_table.column("status", "State", width: 98),
  ]
  live table = data_table.table(@rows, row => "{row.id}", @columns, is_paged: false)

  if not @rows.is_empty() { <p class="census">{words.census(ocean.service)}</p> }
  <data_table.Table
    table={@table}
    label="Connections"
    empty="No cities are linked yet."
    cards={false}
    class="roster"
  >
    view cell(row, field) {
      if field == "name" { <Link id={row.id}/> } else { <Badge id={row.id}/> }
    }
  </data_table.Table>
}

// This is the keyboard's way to a cable, which a pointer can tap on the chart.
pub view CableList() {
  network = ocean.service.network

  <details class="cables">
    <summary>
      "{network.cables.size.with_noun("cable", "cables")}, {network.kilometers().with_commas()} km, "
      "{network.strand_kilometers().with_commas()} strand-km"
    </summary>
    for id, cable in network.cables {
      in_use = network.strands_in_use(cable).size
      <div>
        <button
          class="plain"
          aria-describedby="load-{id}"
          on.click={controls.single_out(:cable(id))}
        >
          "{cable.from.title} – {cable.to.title} "
          <small>"by the {cable.trenches[0].title}"</small>
        </button>
        <span id="load-{id}" class="load" class.full={in_use == cable.strands}>
          "{in_use} of {cable.strands}"
          if in_use == cable.strands { <b>" Full"</b> }
        </span>
      </div>
    }
  </details>
}

pub view Link(id: Int) {
  <button class="plain" on.click={controls.single_out(:connection(id))}><Name id={id}/></button>
}

// A connection's name, after a dot of its color.
pub view Name(id: Int) {
  connection = ocean.service.network.connections.get(id) else return
  hue = ocean.hues.get(id) else return

  <span class="name hue-{hue.name}">{words.name_of(connection)}</span>
}

pub view Badge(id: Int) {
  if not ocean.service.network.connections.has(id) { return }

  status = words.status_of(ocean.service, id)

  <span class="badge {status.tone}">{status.label}</span>
}
