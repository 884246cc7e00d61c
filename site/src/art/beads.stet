// How one grain looks. An offset is from its middle, in grain widths.
import math { tau }
import shading { Rgb, Rgba, Vec2, direction, smoothstep }

// It's lit from the top left.
pub fn bead(color: u32, offset: Vec2) -> Rgb {
  Rgba.from_packed(color).rgb() * (1.2 - (offset + 0.15).length() * 0.5)
}

// A loose grain is a disc, cut out of one triangle.
pub fn round_bead(color: u32, offset: Vec2) -> Rgba {
  bead(color, offset).with_alpha(smoothstep(0.7, 0.5, offset.length()))
}

pub fn corner_of_bead(corner: Size) -> Vec2 { direction(F32(corner % 3) * tau / 3) * 1.4 }
