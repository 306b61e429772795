test "a storm builds and clears, and the next falls on other land" {
  labels = [27, 28, 31, 34, 37, 51, 54, 59, 60, 100].map(second => forecast(4, second).label())
  expect labels == [
    "Clear skies",
    "Drizzle on the peat moors",
    "Showers on the peat moors",
    "Rain on the peat moors",
    "A downpour on the peat moors",
    "Rain on the peat moors",
    "Showers on the peat moors",
    "Drizzle on the peat moors",
    "Clear skies",
    "A downpour on the chalk downs",
  ]
}

test "rain swells a stream by as much of the wet land as it drains" {
  stream = Taste { peat: 50, chalk: 0, iron: 10, pine: 40 }
  expect Weather.dry.swollen(200, stream) == 200
  expect Weather.rain(:steady, :peat).swollen(200, stream) == 350
  expect Weather.rain(:steady, :iron).swollen(200, stream) == 230
  expect Weather.rain(:downpour, :chalk).swollen(200, stream) == 200
}
