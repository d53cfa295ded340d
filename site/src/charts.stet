// Pictures of a split.
import math { tau }
import ../../share/rounding { whole_song }

const hues = [32, 195, 80, 285, 145, 350, 240, 110]

// A writer has the same color throughout a song's screen, by their place in its list.
pub fn writer_hue(place: Size) -> Int { hues[place % hues.size] + 20 * (place / hues.size) }

// A record whose grooves are divided among a sheet's lines, clockwise from the top. `figure` and
// `caption` go on its label.
pub view Record(shares: List<Int>, figure: Str, caption: Str) {
  <svg class="record" viewBox="-100 -100 200 200" role="img" aria-label="{figure} {caption}">
    <circle class="vinyl" r="100"/>
    for place, share in shares key place {
      <path
        class="wedge"
        d={wedge(shares[..place].sum(), share)}
        style.--hue="{writer_hue(place)}"
      />
    }
    for radius in [56, 62, 68, 74, 80, 86, 92] { <circle class="groove" r="{radius}"/> }
    <circle class="paper" r="47"/>
    <text class="figure" y="2">{figure}</text>
    <text class="caption" y="18">{caption}</text>
  </svg>
}

// The outline of a share that begins `start` hundredths of a percent round the record.
fn wedge(start: Int, share: Int) -> Text {
  // An arc that ends where it began isn't drawn.
  if share == whole_song { return "M 0 -96 A 96 96 0 0 1 0 96 A 96 96 0 0 1 0 -96 Z" }
  long_way = if 2 * share > whole_song { 1 } else { 0 }
  "M 0 0 L {rim_point(start)} A 96 96 0 {long_way} 1 {rim_point(start + share)} Z"
}

fn rim_point(hundredths: Int) -> Text {
  angle = tau * F64(hundredths % whole_song) / F64(whole_song)
  "{(96.0 * angle.sin()).to_fixed(1)} {(-96.0 * angle.cos()).to_fixed(1)}"
}

expect wedge(0, 7500) == "M 0 0 L 0.0 -96.0 A 96 96 0 1 1 -96.0 0.0 Z"
