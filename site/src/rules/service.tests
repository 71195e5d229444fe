import ./samples { sharing_a_spare }

test "one cut moves only the connection that it breaks" {
  (network, north, south) = sharing_a_spare()
  service = Service(network, [:kane])
  expect service.fate(north) == :working and service.fate(south) == :on_backup
  expect Service(network, []).is_covered(north) and not service.is_covered(north)
  expect service.carrier(south) == network.connections[south].backup
}

test "a second cut finds the shared strand taken, until the first is mended" {
  (network, north, south) = sharing_a_spare()
  one_cut = Service(network, [:kane])
  two_cuts = Service(network, [:kane, :faraday], first: one_cut.switched)
  expect two_cuts.fate(south) == :on_backup and two_cuts.fate(north) == :crowded_out(south)
  expect two_cuts.carrier(north).is_empty()

  mended = Service(network, [:faraday], first: two_cuts.switched)
  expect mended.fate(south) == :working and mended.fate(north) == :on_backup
}

test "a connection is cut off if both its routes are" {
  (network, north, south) = sharing_a_spare()
  service = Service(network, [:kane, :vema])
  expect service.fate(south) == :cut_off and service.fate(north) == :working
}
