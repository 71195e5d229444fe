// The places of the North Atlantic, and the trenches that join them. A cable can only lie in
// trenches, so these are all the accidents that can befall one. The names are borrowed from the
// real sea floor, but the trenches are made up.
import math

// A place is a city, or a junction of trenches out at sea, which has no title.
pub table Place | title: Str   | east: F32 | north: F32 {
  reykjavik     | "Reykjavík"  | -22.3     | 64.0
  qaqortoq      | "Qaqortoq"   | -44.3     | 59.8
  st_johns      | "St John’s"  | -52.9     | 47.5
  new_york      | "New York"   | -74.0     | 40.6
  bermuda       | "Bermuda"    | -64.8     | 32.3
  miami         | "Miami"      | -80.2     | 25.9
  san_juan      | "San Juan"   | -66.1     | 18.4
  cayenne       | "Cayenne"    | -52.3     | 4.9
  fortaleza     | "Fortaleza"  | -38.5     | -3.7
  dakar         | "Dakar"      | -17.2     | 14.7
  las_palmas    | "Las Palmas" | -15.6     | 28.0
  lisbon        | "Lisbon"     | -9.3      | 38.7
  azores        | "Azores"     | -26.5     | 37.8
  penzance      | "Penzance"   | -5.4      | 50.2
  labrador      | ""           | -48.5     | 54.5
  irminger      | ""           | -33.5     | 59.0
  rockall       | ""           | -19.5     | 56.5
  gibbs         | ""           | -33.0     | 51.5
  porcupine     | ""           | -17.0     | 50.0
  flemish       | ""           | -42.0     | 44.0
  kings         | ""           | -25.5     | 45.0
  biscay        | ""           | -14.5     | 43.5
  sohm          | ""           | -59.0     | 39.5
  hatteras      | ""           | -72.5     | 31.5
  corner        | ""           | -50.0     | 34.0
  pico          | ""           | -37.5     | 35.0
  madeira       | ""           | -18.5     | 34.8
  bahama        | ""           | -70.5     | 24.5
  nares         | ""           | -59.0     | 24.0
  kane          | ""           | -45.0     | 23.5
  meteor        | ""           | -30.5     | 27.5
  verde         | ""           | -27.0     | 20.0
  demerara      | ""           | -53.5     | 15.0
  vema          | ""           | -40.0     | 13.5
  ceara         | ""           | -41.5     | 4.5
  sierra        | ""           | -26.0     | 6.5
}

pub fn Place.is_city(self) -> Bool { not @title.is_empty() }

pub const cities: List<Place> = Place.all.filter(place => place.is_city())

pub table Trench | title: Str                | from: Place | to: Place {
  denmark        | "Denmark Strait"          | :irminger   | :reykjavik
  maury          | "Maury Channel"           | :reykjavik  | :rockall
  eirik          | "Eirik Trough"            | :labrador   | :qaqortoq
  farewell       | "Farewell Gap"            | :qaqortoq   | :irminger
  reykjanes      | "Reykjanes Rift"          | :irminger   | :gibbs
  bight          | "Bight Fracture"          | :irminger   | :rockall
  imarssuak      | "Imarssuak Channel"       | :labrador   | :gibbs
  rockall        | "Rockall Trough"          | :rockall    | :porcupine
  charlie_gibbs  | "Charlie-Gibbs Fracture"  | :gibbs      | :porcupine
  orphan         | "Orphan Deep"             | :st_johns   | :labrador
  flemish        | "Flemish Pass"            | :st_johns   | :flemish
  laurentian     | "Laurentian Channel"      | :sohm       | :st_johns
  mid_ocean      | "Mid-Ocean Canyon"        | :flemish    | :gibbs
  faraday        | "Faraday Fracture"        | :flemish    | :kings
  kings          | "King’s Trough"           | :kings      | :porcupine
  goban          | "Goban Canyon"            | :porcupine  | :penzance
  whittard       | "Whittard Canyon"         | :biscay     | :penzance
  theta          | "Theta Gap"               | :kings      | :biscay
  nazare         | "Nazaré Canyon"           | :biscay     | :lisbon
  terceira       | "Terceira Rift"           | :azores     | :kings
  gloria         | "Gloria Fault"            | :azores     | :madeira
  pico           | "Pico Fracture"           | :pico       | :azores
  setubal        | "Setúbal Canyon"          | :madeira    | :lisbon
  tore           | "Tore Deep"               | :madeira    | :biscay
  hudson         | "Hudson Canyon"           | :new_york   | :sohm
  baltimore      | "Baltimore Canyon"        | :new_york   | :hatteras
  blake          | "Blake Canyon"            | :miami      | :hatteras
  providence     | "Providence Channel"      | :miami      | :bahama
  abaco          | "Abaco Canyon"            | :hatteras   | :bahama
  navidad        | "Navidad Trough"          | :bahama     | :san_juan
  nares          | "Nares Deep"              | :bahama     | :nares
  puerto_rico    | "Puerto Rico Trench"      | :san_juan   | :nares
  anegada        | "Anegada Passage"         | :san_juan   | :demerara
  hatteras       | "Hatteras Deep"           | :hatteras   | :bermuda
  kelvin         | "Kelvin Gap"              | :bermuda    | :sohm
  muir           | "Muir Trough"             | :bermuda    | :corner
  sargasso       | "Sargasso Trough"         | :bermuda    | :nares
  titanic        | "Titanic Canyon"          | :sohm       | :flemish
  sohm           | "Sohm Deep"               | :sohm       | :corner
  oceanographer  | "Oceanographer Fracture"  | :corner     | :pico
  milne          | "Milne Trough"            | :flemish    | :pico
  atlantis       | "Atlantis Fracture"       | :corner     | :kane
  kane           | "Kane Fracture"           | :nares      | :kane
  hayes          | "Hayes Fracture"          | :pico       | :meteor
  tyro           | "Tyro Trough"             | :kane       | :meteor
  madeira        | "Madeira Channel"         | :meteor     | :madeira
  agadir         | "Agadir Canyon"           | :madeira    | :las_palmas
  sahara         | "Sahara Slide"            | :verde      | :las_palmas
  canary         | "Canary Deep"             | :meteor     | :verde
  cayar          | "Cayar Canyon"            | :verde      | :dakar
  gambia         | "Gambia Deep"             | :sierra     | :dakar
  fifteen_twenty | "Fifteen-Twenty Fracture" | :vema       | :verde
  snake_pit      | "Snake Pit Rift"          | :kane       | :vema
  barracuda      | "Barracuda Trough"        | :nares      | :demerara
  vema           | "Vema Fracture"           | :demerara   | :vema
  demerara       | "Demerara Deep"           | :demerara   | :cayenne
  amazon         | "Amazon Canyon"           | :cayenne    | :ceara
  doldrums       | "Doldrums Fracture"       | :ceara      | :vema
  ceara          | "Ceará Deep"              | :ceara      | :fortaleza
  romanche       | "Romanche Trench"         | :fortaleza  | :sierra
  st_paul        | "St Paul Fracture"        | :ceara      | :sierra
  sierra_leone   | "Sierra Leone Gap"        | :sierra     | :verde
}

// The end of the trench that isn't `end`.
pub fn Trench.across_from(self, end: Place) -> Place {
  if end == @from { @to } else { @from }
}

const kilometers_per_degree = 111.0
const trench_lengths: List<Int> = Trench.all.map(trench => measure(trench.from, trench.to))

pub fn Trench.kilometers(self) -> Int { trench_lengths[Int(self)] }

// Trenches are short enough to treat the Earth as flat around each one.
fn measure(a: Place, b: Place) -> Int {
  shrink = (F64(a.north + b.north) / 2.0 * math.tau / 360.0).cos()
  (across, up) = (F64(a.east - b.east) * shrink, F64(a.north - b.north))
  ((across * across + up * up).sqrt() * kilometers_per_degree).to_int_clamped()
}

expect 1250 < Trench.hudson.kilometers() < 1310

test "every city has two ways out to sea, so any of them can be protected" {
  for city in cities {
    expect Trench.all.count(trench => trench.from == city or trench.to == city) >= 2
  }
}
