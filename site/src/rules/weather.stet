// Rain, which falls on one kind of land at a time.
import ./taste { Flavor, Taste }

// `swell` is the percent by which this rain raises a stream that drains only the land it falls on.
pub table Rain | label: Str   | swell: u8 {
  drizzle      | "Drizzle"    | 40
  showers      | "Showers"    | 90
  steady       | "Rain"       | 150
  downpour     | "A downpour" | 220
}

// There are few enough kinds of weather that a home can be checked in every one of them.
pub type Weather = dry | rain(Rain, over: Flavor)

pub fn all_kinds() -> List<Weather> {
  claim result.size == 17 and every sky: Weather { result.has(sky) }

  var kinds: List<Weather> = [:dry]
  for rain in Rain.all {
    for land in Flavor.all { kinds.push(:rain(rain, land)) }
  }

  kinds
}

// What a stream's dry flow becomes. It swells by as much of the wet land as it drains.
pub spec fn flow_in(sky: Weather, dry_flow: Int, stream: Taste) -> Int {
  :rain(rain, land) = sky else return dry_flow
  dry_flow + dry_flow * rain.swell * stream.percent(land) / 10_000
}

pub fn Weather.swollen(self, dry_flow: Int, stream: Taste) -> Int {
  require dry_flow > 0
  claim result >= dry_flow and result == flow_in(self, dry_flow, stream)

  match self {
    :dry => dry_flow
    :rain(rain, land) => dry_flow + dry_flow * rain.swell * stream.percent(land) / 10_000
  }
}

pub fn Weather.label(self) -> Text {
  match self {
    :dry => "Clear skies"
    :rain(rain, over) => "{rain.label} on the {over.land}"
  }
}

const seconds_between_storms = 60

// The weather this far into a journey. Each minute brings a storm, over the next kind of land.
pub fn forecast(river_number: Int, seconds: Int) -> Weather {
  // The sky always clears, which a weak salmon depends on.
  claim if seconds.floor_mod(60) < 28 { result == :dry }

  rain = storm(seconds.floor_mod(seconds_between_storms)) else return :dry
  land = (river_number + seconds / seconds_between_storms).floor_mod(Flavor.all.size)
  :rain(rain, Flavor.all[land])
}

table storm(second: Int) -> Rain? {
  28..=30 or 57..=59 => :drizzle
  31..=33 or 54..=56 => :showers
  34..=36 or 51..=53 => :steady
  37..=50            => :downpour
  else               => none
}
