// The colors of a picture. The stage is painted, and the sheet is ink, with or without a wash.
import ../rules/colors { Complexion, Dye, Tag }
import ./marks { Color }

pub type Finish = painted | washed | inked

const tone_count = 16

// `tones` go from the deepest shadow to the brightest light.
pub data HairColors { tones: List<Color>, shine: Color, ink: Color, ink_width: F64 }

pub data Palette {
  ink: Color,
  skin: Color,
  skin_shade: Color,
  parting: Color,
  blush: Color,
  upper_lip: Color,
  lower_lip: Color,
  eye_white: Color,
  iris: Color,
  brow: Color,
  cape: Color,
  cape_shade: Color,
  trim: Color,
  gold: Color,
  wood: Color,
  hair: HairColors,
}

pub const sheet_ink = "#261c22"
pub const paper = "#faf4e6"

pub fn Palette.new(dye: Dye, complexion: Complexion, finish: Finish) -> Palette {
  (hue, saturation, lightness) = (complexion.hue, complexion.saturation, F64(complexion.lightness))
  is_on_paper = finish != :painted
  skin_shade = finish.color(hue - 6, saturation - 10, lightness * 0.88)
  Palette {
    ink: if is_on_paper { sheet_ink } else { "#3a2226" },
    skin: finish.color(hue, saturation, lightness),
    skin_shade,
    parting: if finish == :inked { sheet_ink } else { skin_shade },
    blush: if finish == :inked { "transparent" } else { "hsl(4 75% {lightness * 0.75}% / 0.1)" },
    upper_lip: finish.color(354, 48, lightness * 0.5 + 8.0),
    lower_lip: finish.color(358, 56, lightness * 0.58 + 11.0),
    eye_white: "#fdf8f0",
    iris: finish.color(if lightness > 70.0 { 165 } else { 25 }, 38, 32.0),
    brow: if is_on_paper {
      sheet_ink
    } else {
      finish.color(dye.hue, dye.saturation, min(F64(dye.lightness), lightness) * 0.5)
    },
    cape: if is_on_paper { "#f8f1e1" } else { "#2f5a5c" },
    cape_shade: if is_on_paper { "#e6dcc6" } else { "#24484b" },
    trim: "#fbf3e2",
    gold: finish.color(42, 76, 56.0),
    wood: finish.color(26, 38, 40.0),
    hair: HairColors(dye.hue, dye.saturation, dye.lightness, finish),
  }
}

pub fn HairColors.new(hue: Int, saturation: Int, lightness: Int, finish: Finish) -> HairColors {
  middle = F64(lightness)
  HairColors {
    tones: List.filled_by(tone_count, tone => {
      share = F64(tone) / F64(tone_count - 1)
      finish.color(
        hue - 6 + tone * 10 / tone_count,
        saturation,
        middle * (0.52 + 0.6 * share) + 4.0 * share,
      )
    }),
    shine: finish.color(hue + 10, saturation + 6, middle + (100.0 - middle) * 0.38),
    ink_width: if finish == :painted { 0.075 } else { 0.1 },
    ink: if finish != :painted {
      sheet_ink
    } else {
      finish.color(hue - 8, saturation, middle * 0.38)
    },
  }
}

pub fn section_tints() -> List<HairColors> {
  Tag.all.map(tag => HairColors(tag.hue, 52, 58, :painted))
}

// The tone for this much light, from 0 to 1.
pub fn HairColors.tone(self, light: F64) -> Color {
  @tones[(light * F64(tone_count)).to_int_clamped(0, tone_count - 1)]
}

// A wash lets the paper show through, so it's paler than paint. Plain ink has only the paper's own
// color, a little darker in the shadows.
fn Finish.color(self, hue: Int, saturation: Int, lightness: F64) -> Color {
  match self {
    :painted => "hsl({hue} {saturation}% {lightness.to_fixed(1)}%)"
    :washed => "hsl({hue} {saturation * 4 / 5}% {(30.0 + 0.7 * lightness).to_fixed(1)}%)"
    :inked => "hsl(42 42% {(74.0 + 0.25 * lightness).to_fixed(1)}%)"
  }
}
