// The colors of fired glaze.
import ../rules/finish { Band, Finish, Hue, band_width }

// Each part runs from 0 to 255, and may go past that in a highlight.
pub data Color { red: F64, green: F64, blue: F64 }

pub fn hex(code: Int) -> Color {
  Color { red: F64(code >> 16), green: F64((code >> 8) & 255), blue: F64(code & 255) }
}

pub const white = hex(0xfffdf6)
pub const black = hex(0x080504)
pub const chalk = hex(0xe6dfd2)
pub const rust = hex(0x6b4226)
pub const clay = hex(0xb99572)

pub fn Color.toward(self, other: Color, amount: F64) -> Color {
  Color {
    red: @red + (other.red - @red) * amount,
    green: @green + (other.green - @green) * amount,
    blue: @blue + (other.blue - @blue) * amount,
  }
}

pub fn Color.times(self, light: F64) -> Color {
  Color { red: @red * light, green: @green * light, blue: @blue * light }
}

pub fn Color.css(self, opacity: F64 = 1.0) -> Text {
  "rgb({@red.to_fixed(0)} {@green.to_fixed(0)} {@blue.to_fixed(0)} / {opacity})"
}

// One hue at three depths, and the color of the crystals that grow in it.
pub data Tint { pale: Color, rich: Color, dark: Color, bloom: Color }

fn tint(pale: Int, rich: Int, dark: Int, bloom: Int) -> Tint {
  Tint { pale: hex(pale), rich: hex(rich), dark: hex(dark), bloom: hex(bloom) }
}

table tint_of_band(band: Band) -> Tint {
  :celadon   => tint(0xdbe8d6, 0x6aa488, 0x1a4436, 0xeef6d6)
  :turquoise => tint(0xcfe9e6, 0x21919f, 0x063a48, 0xd4f6e6)
  :cobalt    => tint(0xcbd7ec, 0x2a4ea4, 0x0a1442, 0xb0dcfa)
  :plum      => tint(0xe2d0e0, 0x743f84, 0x260e36, 0xeec4dc)
  :oxblood   => tint(0xeed0cf, 0x9e2234, 0x3c070f, 0xf8c8a4)
  :persimmon => tint(0xf4dac0, 0xc85e28, 0x561e0a, 0xfadca0)
  :honey     => tint(0xf3e9c4, 0xcc9a2e, 0x58380a, 0xfdf2cc)
  :moss      => tint(0xe1e5c2, 0x7a8a38, 0x28340f, 0xeceeb4)
}

// A band's own color is in its middle, and it eases into the next.
pub fn tint_at(hue: Hue) -> Tint {
  shifted = hue + band_width * Band.all.size - band_width / 2
  from = tint_of_band(Band.all[shifted / band_width % Band.all.size])
  to = tint_of_band(Band.all[(shifted / band_width + 1) % Band.all.size])
  amount = ease(0.0, 1.0, F64(shifted % band_width) / F64(band_width))
  Tint {
    pale: from.pale.toward(to.pale, amount),
    rich: from.rich.toward(to.rich, amount),
    dark: from.dark.toward(to.dark, amount),
    bloom: from.bloom.toward(to.bloom, amount),
  }
}

// A depth can go past 100 where the glaze pools.
pub fn Tint.at_depth(self, depth: F64) -> Color {
  if depth < 60.0 { return @pale.toward(@rich, max(depth, 0.0) / 60.0) }
  @rich.toward(@dark, min((depth - 60.0) / 55.0, 1.0))
}

// The color that a finish has from across the room. Chalk shows a trace of its hue, and no depth.
pub fn of_finish(finish: Finish) -> Color {
  hue = tint_at(finish.hue)
  if finish.surface == :chalky { return hue.rich.toward(chalk, 0.72) }
  hue.at_depth(F64(finish.depth))
}

// Goes smoothly from 0 to 1 as `value` goes from `start` to `end`, which may be the smaller.
pub fn ease(start: F64, end: F64, value: F64) -> F64 {
  part = ((value - start) / (end - start)).clamp(0.0, 1.0)
  part * part * (3.0 - 2.0 * part)
}
