// The colors that tell connections apart. Red and amber are kept for breaks and warnings.
import shading { Rgb }

// style.css has the same colors, under the same names.
pub table Hue | hex: u32 {
  aqua        | 0x22dcff
  pink        | 0xff5fcf
  lime        | 0x9af02e
  violet      | 0x9d7bff
  lemon       | 0xffee55
  mint        | 0x1ff0a0
  pearl       | 0xf2f0ff
  azure       | 0x5c9dff
  peach       | 0xffbfa8
  orchid      | 0xdd5cff
}

const colors: List<Rgb> = Hue.all.map(hue => shading.srgb(hue.hex))

pub fn Hue.color(self) -> Rgb { colors[Int(self)] }

pub fn least_used(used: [Hue]) -> Hue {
  Hue.all.min_by(hue => used.count(it => it == hue)) else panic("there are hues")
}
