// The colors that paper comes in. They run once round the color wheel.
import colors { Color }
import json { Json }

pub const dye_count = 12

// `hue` and `lightness` are OKLCH's, and `ink` is the same color made dark enough for a thin line.
pub table Dye | hue: Int | lightness: Int | ink: Literal {
  poppy       | 27       | 63             | "#d92d2d"
  tangerine   | 55       | 73             | "#ea7a10"
  honey       | 88       | 82             | "#bf9a00"
  olive       | 115      | 74             | "#6f7a12"
  moss        | 142      | 66             | "#2aa02f"
  jade        | 172      | 66             | "#076b56"
  lagoon      | 210      | 70             | "#0aa5bd"
  cornflower  | 252      | 63             | "#2a76e8"
  indigo      | 278      | 53             | "#30309a"
  violet      | 305      | 62             | "#a04fe0"
  mulberry    | 335      | 55             | "#85205f"
  blossom     | 358      | 73             | "#f0609f"
}

pub Dye is Json

// No two dyes have the same ink, so creases in different dyes are never drawn alike.
claim every one: Dye {
  every other: Dye { one == other or one.ink != other.ink }
}

// The face of the paper. A shade of 0 is its plain color, and a higher one is lighter.
pub fn Dye.face_color(self, shade: Int) -> Color { oklch(@lightness + shade, 0.155, @hue) }

// The back of the paper is a pale wash.
pub fn Dye.back_color(self, shade: Int) -> Color { oklch(86 + shade, 0.085, @hue) }

fn oklch(percent: Int, chroma: F64, hue: Int) -> Color {
  angle = F64(hue).to_radians()
  colors.oklab(F64(percent) / 100.0, chroma * angle.cos(), chroma * angle.sin())
}
