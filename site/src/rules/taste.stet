// What water tastes of, and how alike two tastes are.

// Each flavor comes from one kind of land.
pub table Flavor | label: Str | land: Str {
  peat           | "Peat"     | "peat moors"
  chalk          | "Chalk"    | "chalk downs"
  iron           | "Iron"     | "iron hills"
  pine           | "Pine"     | "pine woods"
}

pub type Percent = Int where 0 <= it <= 100

// A taste is in whole percents, since those are what the player is shown. A rule about tastes is
// then a rule about what the player can see.
pub data Taste { peat: Percent, chalk: Percent, iron: Percent, pine: Percent }
  where peat + chalk + iron + pine == 100

pub fn Taste.percent(self, flavor: Flavor) -> Percent {
  match flavor {
    :peat => @peat
    :chalk => @chalk
    :iron => @iron
    :pine => @pine
  }
}

// The taste that has the four flavors in these proportions.
pub fn blend(peat: Int, chalk: Int, iron: Int, pine: Int) -> Taste {
  require peat >= 0 and chalk >= 0 and iron >= 0 and pine >= 0
  require peat + chalk + iron + pine > 0
  spec whole = peat + chalk + iron + pine
  claim is_rounding(result.peat, peat, whole) and is_rounding(result.chalk, chalk, whole)
  claim is_rounding(result.iron, iron, whole) and is_rounding(result.pine, pine, whole)
  claim every flavor: Flavor {
    result.percent(flavor) == rounded(peat, chalk, iron, pine, flavor)
  }

  // Rounding the running totals, and not each flavor, keeps the sum at 100.
  total = peat + chalk + iron + pine
  first = nearest_percent(peat, total)
  second = nearest_percent(peat + chalk, total)
  third = nearest_percent(peat + chalk + iron, total)
  Taste { peat: first, chalk: second - first, iron: third - second, pine: 100 - third }
}

// The percent that's shown for one flavor of a blend.
pub spec fn rounded(peat: Int, chalk: Int, iron: Int, pine: Int, flavor: Flavor) -> Int {
  whole = peat + chalk + iron + pine
  match flavor {
    :peat => share(peat, whole)
    :chalk => share(peat + chalk, whole) - share(peat, whole)
    :iron => share(peat + chalk + iron, whole) - share(peat + chalk, whole)
    :pine => 100 - share(peat + chalk + iron, whole)
  }
}

spec fn share(part: Int, whole: Int) -> Int {
  if whole > 0 { (200 * part + whole) / (2 * whole) } else { 0 }
}

// Whether `percent` is less than one point from the exact share that `part` is of `whole`.
pub spec fn is_rounding(percent: Int, part: Int, whole: Int) -> Bool {
  (percent - 1) * whole < 100 * part < (percent + 1) * whole
}

pub fn nearest_percent(part: Int, whole: Int) -> Int {
  claim if part >= 0 and whole > 0 { 2 * (result * whole - 100 * part).abs() <= whole }

  (200 * part + whole) / (2 * whole)
}

// How much of one taste is also in the other, from 0 to 100.
pub fn likeness(a: Taste, b: Taste) -> Percent {
  claim 2 * (100 - result)
    == (a.peat - b.peat).abs()
      + (a.chalk - b.chalk).abs()
      + (a.iron - b.iron).abs()
      + (a.pine - b.pine).abs()
  claim (result == 100) == (a == b)

  min(a.peat, b.peat) + min(a.chalk, b.chalk) + min(a.iron, b.iron) + min(a.pine, b.pine)
}
