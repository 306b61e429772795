// Names for the streams, which follow the land that they run through.
import random { Rng }
import ./taste { Flavor }

const rivers = "Aven Brora Calder Deveron Esk Findhorn Garry Isla Lune Naver Orchy Tamar Ythan"

table words_for(land: Flavor) -> Str {
  :peat  => "Moss Heather Curlew Snipe Sundew Myrtle Amber Plover Sedge Smoke Grouse Tarn"
  :chalk => "Cress Flint Lark Swan Milk Cowslip Pearl Lamb Mayfly Silver Thyme Hare"
  :iron  => "Rust Ochre Ember Forge Fox Garnet Rowan Anvil Robin Cinder Russet Kite"
  :pine  => "Resin Marten Needle Juniper Fern Owl Siskin Larch Cone Shadow Lichen Deer"
}

pub fn for_river(edit rng: Rng) -> Text {
  choices = rivers.words().list()
  "River {choices[rng.below(choices.size)]}"
}

// A name that no other stream has. It borrows from another land if this one's have all been used.
pub fn for_tributary(land: Flavor, springs: Int, edit used: Set<Text>, edit rng: Rng) -> Text {
  for flavor in Flavor.all.sorted_by(other => other != land) {
    free = words_for(flavor).words().list().filter(word => not used.has(word))
    if free.is_empty() { continue }
    word = free[rng.below(free.size)]
    used.add(word)
    return "{word} {kind_of_stream(springs)}"
  }

  panic("a river has more streams than there are names")
}

table kind_of_stream(springs: Int) -> Str {
  1     => "Burn"
  2..=4 => "Brook"
  else  => "Water"
}
