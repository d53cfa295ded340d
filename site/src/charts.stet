// Pictures of a split.

const hues = [32, 195, 80, 285, 145, 350, 240, 110]

// A writer has the same color throughout a song's screen, by their place in its list.
pub fn writer_hue(place: Size) -> Int { hues[place % hues.size] + 20 * (place / hues.size) }
