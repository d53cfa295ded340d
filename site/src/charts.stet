// Pictures of a split.
import ../../share/rounding { whole_song }

const hues = [32, 195, 80, 285, 145, 350, 240, 110]

// A writer has the same color throughout a song's screen, by their place in its list.
pub fn writer_hue(place: Size) -> Int { hues[place % hues.size] + 20 * (place / hues.size) }

// A record whose grooves are divided among the writers, clockwise from the top. `figure` and
// `caption` go on its label.
pub view Record(shares: List<Int>, figure: Str, caption: Str) {
  <svg class="record" viewBox="-100 -100 200 200" role="img" aria-label="{figure} {caption}">
    <circle class="vinyl" r="100"/>
    for place, share in shares key place {
      <circle
        class="arc"
        r="72"
        transform="rotate(-90)"
        pathLength="{whole_song}"
        stroke-dasharray="{share} {whole_song}"
        stroke-dashoffset="{-shares[..place].sum()}"
        style.--hue="{writer_hue(place)}"
      />
    }
    for radius in [56, 62, 68, 74, 80, 86, 92] { <circle class="groove" r="{radius}"/> }
    <circle class="paper" r="45"/>
    <text class="figure" y="2">{figure}</text>
    <text class="caption" y="18">{caption}</text>
  </svg>
}
