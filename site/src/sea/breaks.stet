// A cut trench, and the ship that sails out to mend it.
import shading { Vec2, saturate, smoothstep }
import ../rules/atlas { Trench }
import ./chart
import ./line { Line }
import ./survey

const sailing_seconds: F32 = 11
const splicing_seconds: F32 = 4

// `effort` is how long the ship has been on the job.
pub data Break { trench: Trench, at: Vec2, voyage: Line, effort: F32 = 0 }

// The ship comes from the nearest city, and keeps over the trenches, where there's sure to be
// water.
pub fn Break.new(trench: Trench, at: Vec2) -> Break {
  port = chart.city_near(at, 999) else panic("there are cities")
  ways =
    [trench.from, trench.to].map(end => chart.line_along(port, survey.course(port, end) + [trench]))
  way = ways.min_by(it => it.length()) else panic("there are two")
  reach = max(way.approach(at).along - 1.5, 0.5)
  Break { trench, at, voyage: Line(List.filled_by(9, k => way.at(reach * F32(k) / 8))).rounded(2) }
}

// How far along its voyage the ship is.
pub fn Break.sailed(self) -> F32 { smoothstep(1, sailing_seconds, @effort) * @voyage.length() }

// Goes from 0 to 1 once the ship has arrived.
pub fn Break.spliced(self) -> F32 { saturate((@effort - sailing_seconds) / splicing_seconds) }

test "a ship sails from a city to the break, wherever that is" {
  for trench in Trench.all {
    site = chart.bed(trench).middle()
    voyage = Break(trench, site).voyage
    expect chart.city_near(voyage.at(0), 0.1) is not none
    expect (voyage.at(voyage.length()) - site).length() < 2
  }
}
