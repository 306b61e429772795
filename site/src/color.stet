// Colors that can be mixed, and the one that stands for each flavor.
import ./rules/taste { Flavor, Taste }

pub data Color { r: F64, g: F64, b: F64 }
pub Color is vector

pub fn rgb(r: Int, g: Int, b: Int) -> Color { Color { r: F64(r), g: F64(g), b: F64(b) } }

pub fn Color.toward(self, other: Color, fraction: F64) -> Color { self + (other - self) * fraction }

pub fn Color.css(self, opacity: F64 = 1.0) -> Text {
  "rgba({@r.round()},{@g.round()},{@b.round()},{(opacity * 1000.0).round() / 1000.0})"
}

pub fn of_flavor(flavor: Flavor) -> Color {
  match flavor {
    :peat => rgb(228, 166, 56)
    :chalk => rgb(226, 238, 255)
    :iron => rgb(244, 88, 84)
    :pine => rgb(72, 212, 140)
  }
}

pub fn of_taste(taste: Taste) -> Color {
  var total = rgb(0, 0, 0)
  for flavor in Flavor.all {
    total += of_flavor(flavor) * (F64(taste.percent(flavor)) / 100.0)
  }

  total
}
