// Running water, and what happens when two currents meet. It's all in whole numbers, so nothing is
// lost however many times water is mixed.
import ./taste { Flavor, Taste, is_rounding }

// The flow is in liters a second. Each flavor's load is the part of that flow which tastes of it,
// in hundredths of a liter.
pub type Water { pub readonly flow: Int, peat: Int, chalk: Int, iron: Int, pine: Int }
  claim @flow > 0 and @peat >= 0 and @chalk >= 0 and @iron >= 0 and @pine >= 0
  claim @peat + @chalk + @iron + @pine == 100 * @flow

pub fn Water.new(flow: Int, flavors: Taste) -> Water {
  require flow > 0
  claim result.flow == flow
  claim every flavor: Flavor { result.load(flavor) == flow * flavors.percent(flavor) }

  Water {
    flow,
    peat: flow * flavors.peat,
    chalk: flow * flavors.chalk,
    iron: flow * flavors.iron,
    pine: flow * flavors.pine,
  }
}

// The flow, times the exact percent of this flavor.
pub fn Water.load(self, flavor: Flavor) -> Int {
  match flavor {
    :peat => @peat
    :chalk => @chalk
    :iron => @iron
    :pine => @pine
  }
}

// Flows add up, and so do loads, which is to say that tastes mix in proportion to the flows.
pub fn mix(a: Water, b: Water) -> Water {
  claim result.flow == a.flow + b.flow
  claim every flavor: Flavor { result.load(flavor) == a.load(flavor) + b.load(flavor) }

  Water {
    flow: a.flow + b.flow,
    peat: a.peat + b.peat,
    chalk: a.chalk + b.chalk,
    iron: a.iron + b.iron,
    pine: a.pine + b.pine,
  }
}

pub fn Water.taste(self) -> Taste {
  claim every flavor: Flavor {
    is_rounding(result.percent(flavor), @load(flavor), 100 * @flow)
  }

  taste.blend(@peat, @chalk, @iron, @pine)
}
