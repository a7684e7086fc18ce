// Prints a streamgraph of a made-up radio station's plays, as an SVG picture.

import markup
import random
import streamgraph { Band, Extent, Options, Series }

const canvas = Extent { width: 1200.0, height: 560.0 }
const weeks = 156
const font_size = 13.0

const genres: List<Text> = [
  "Pop", "Rock", "Hip-hop", "Jazz", "R&B", "Techno", "House", "Folk", "Soul", "Reggae", "Metal",
  "Punk", "Blues", "Disco", "Funk", "Country", "Ambient", "Salsa", "Gospel", "Ska", "Grime", "Dub",
  "Opera", "Tango", "Swing", "Bluegrass", "Polka", "Zydeco", "Fado", "Yodeling",
]

// Each genre has a few spells of popularity, and those later in the list have smaller ones.
fn plays() -> List<Series> {
  var rng = random.new(7), series = List<Series>()
  for rank, name in genres {
    var values = List.filled(weeks, 0.0)
    for _ in 0..3 {
      height = 900.0 * (0.3 + rng.float()) * 0.9.powi(rank)
      (middle, spread) = (F64(weeks) * rng.float(), 6.0 + 16.0 * rng.float())
      for week in 0..weeks {
        values[week] += height * (-((F64(week) - middle) / spread).powi(2)).exp()
      }
    }

    series.push(Series { name, values, label: label_size(name) })
  }

  series
}

// In a monospace font, a character is about 0.6 of the font's size across. The rest is a margin.
fn label_size(name: Str) -> Extent {
  Extent { width: (0.6 * F64(name.char_count()) + 1.0) * font_size, height: font_size }
}

fn shape(band: Band, position: Int) -> Html {
  points = band.outline.polygon().map(p => "{p.x.to_fixed(2)},{p.y.to_fixed(2)}").join(" ")
  fill = if band.is_shared() {
    "#c8c8c8"
  } else {
    "hsl({(170 + position * 11) % 360}, 55%, {if position % 2 == 0 { 68 } else { 79 }}%)"
  }

  "<polygon points='{points}' fill='{fill}'><title>{band.name}</title></polygon>\n"
}

fn label(band: Band) -> Html? {
  box = try band.label
  (x, y) = (box.x + box.width / 2.0, box.y + box.height / 2.0)
  text: Html = "<text x='{x.to_fixed(2)}' y='{y.to_fixed(2)}'>{band.name}</text>\n"
  text
}

fn main() {
  options = Options { max_bands: 24, shared_label: label_size("Other") }
  bands = streamgraph.lay_out(plays(), canvas, options).bands
  shapes = List.filled_by(bands.size, position => shape(bands[position], position))
  labels = bands.filter_map(band => label(band))

  picture: Html = """
    <svg xmlns='http://www.w3.org/2000/svg' viewBox='0 0 {canvas.width} {canvas.height}'>
    {shapes}<g font-family='monospace' font-size='{font_size}' text-anchor='middle' dominant-baseline='central'>
    {labels}</g>
    </svg>
    """

  Console.print(picture.text())
}
