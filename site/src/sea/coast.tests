import ../rules/atlas { Trench }
import ./chart

test "every city is on a coast, and every trench is at sea" {
  for city in atlas.cities { expect offshore(chart.position(city), shores).abs() < 0.6 }
  for trench in Trench.all {
    for point in chart.bed(trench).points[2..11] { expect offshore(point, shores) > 0 }
  }
}

expect offshore(vec2(-95, -40), shores) < -5  // Kansas is well inland.
