// What swimming costs her, and how much strength she has for it. The claims write their figures
// out, so that a slip in a constant can't change them too.
import ./homing { Quest }
import ./river { Reach, Side, flow_of, reach_after, stays_in }
import ./weather { Rain, Weather }

// What any branch costs under clear skies. With less than this, she can go no further.
pub const least_cost = 10
pub const hint_cost = 8

// Ten times the branch's flow now, divided by its dry flow, rounded up.
pub spec fn cost_of(branch: Reach, sky: Weather) -> Int {
  (10 * flow_of(branch, sky)).ceil_div(flow_of(branch, :dry))
}

pub fn cost(branch: Reach, sky: Weather) -> Int {
  claim result == cost_of(branch, sky)
  claim result >= 10
  claim if sky == :dry { result == 10 }

  proof river.rain_never_lowers_a_flow(branch, sky)
  (least_cost * branch.water(sky).flow).ceil_div(branch.water(:dry).flow)
}

spec fn highest_cost_of(branch: Reach) -> Int {
  claim every sky: Weather { cost_of(branch, sky) <= result }
  claim any sky: Weather { cost_of(branch, sky) == result }

  light = max(highest_cost_in(branch, :drizzle), highest_cost_in(branch, :showers))
  heavy = max(highest_cost_in(branch, :steady), highest_cost_in(branch, :downpour))
  max(cost_of(branch, :dry), max(light, heavy))
}

spec fn highest_cost_in(branch: Reach, rain: Rain) -> Int {
  max(
    max(cost_of(branch, :rain(rain, :peat)), cost_of(branch, :rain(rain, :chalk))),
    max(cost_of(branch, :rain(rain, :iron)), cost_of(branch, :rain(rain, :pine))),
  )
}

fn highest_cost(branch: Reach) -> Int {
  claim result == highest_cost_of(branch) and result >= 10

  weather.all_kinds().map(sky => cost(branch, sky)).max() else panic("there's no weather")
}

// The most that the first `count` branches on the way home can cost, taking each by itself.
pub spec fn allowance(quest: Quest, count: Int) -> Int {
  if not (0 < count <= quest.way_home.size) { return 0 }
  branch = reach_after(quest.river, quest.way_home[..count]) else return 0
  allowance(quest, count - 1) + highest_cost_of(branch)
}

pub fn at_start(quest: Quest) -> Int {
  claim result == 10 + allowance(quest, quest.way_home.size) and result >= 10

  var total = least_cost
  for i in 0..quest.way_home.size {
    proof river.first_turns_stay_in(quest.river, quest.way_home, i + 1)
    total += highest_cost(quest.river.at(quest.way_home[..i + 1]))
  }

  total
}
