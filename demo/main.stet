// Prints a streamgraph of a made-up radio station's plays, as an SVG picture.

import markup
import random
import streamgraph { Band, Extent, Form, Options, Series }

const canvas = Extent { width: 1200.0, height: 560.0 }
const weeks = 156
const font_size = 13.0

const genres: List<Text> = [
  "Pop",
  "R&B",
  "Hip-hop",
  "Jazz",
  "Rock and roll",
  "Techno",
  "House",
  "Folk",
  "Soul",
  "Reggae",
  "Metal",
  "Punk",
  "Blues",
  "Disco",
  "Funk",
  "Country",
  "Ambient",
  "Salsa",
  "Gospel",
  "Ska",
  "Electronic dance music",
  "Dub",
  "Opera",
  "Tango",
  "Swing",
  "Bluegrass",
  "Polka",
  "Zydeco",
  "Fado",
  "Yodeling",
]

const abbreviations: Map<Text, Text> =
  Map.of_pairs([("Rock and roll", "Rock"), ("Electronic dance music", "EDM")])

// Each genre has a few spells of popularity, and those later in the list have smaller ones.
fn plays() -> List<Series> {
  var rng = random.new(7), series = List<Series>()
  for rank, name in genres {
    var values = List.filled(weeks, 0.0)
    for _ in 0..3 {
      height = 900.0 * (0.3 + rng.float()) * 0.9.powi(rank)
      (middle, spread) = (F64(weeks) * rng.float(), 6.0 + 16.0 * rng.float())
      for week in 0..weeks {
        values[week] += height * (-((F64(week) - middle) / spread).powi(2)).exp()
      }
    }

    series.push(Series {
      name,
      values,
      label: label_size([name]),
      more_shapes: line_breaks(name).map(lines => label_size(lines)),
      short_forms: short_names(name).map(short => label_size([short])),
    })
  }

  series
}

// Each way to put a name on two lines, starting with the longest first line.
fn line_breaks(name: Str) -> List<List<Text>> {
  words = name.words().list()
  var ways = List<List<Text>>()
  for at in reverse 1..words.size { ways.push([words[..at].join(" "), words[at..].join(" ")]) }
  ways
}

fn short_names(name: Str) -> List<Text> {
  if abbreviations.get(name) is some(short) { [short] } else { [] }
}

fn lines_for(name: Str, form: Form) -> List<Text> {
  match form {
    :label => [name]
    :more_shape(at) => line_breaks(name)[at]
    :short_form(at) => [short_names(name)[at]]
  }
}

// In a monospace font, a character is about 0.6 of the font's size across. The rest is a margin.
fn label_size(lines: [Text]) -> Extent {
  longest = lines.map(line => line.char_count()).max() else panic("a label has a line")
  Extent { width: (0.6 * F64(longest) + 1.0) * font_size, height: F64(lines.size) * font_size }
}

fn shape(band: Band, position: Int) -> Html {
  points = band.outline.polygon().map(p => "{p.x.to_fixed(2)},{p.y.to_fixed(2)}").join(" ")
  fill = if band.is_shared() {
    "#c8c8c8"
  } else {
    "hsl({(170 + position * 11) % 360}, 55%, {if position % 2 == 0 { 68 } else { 79 }}%)"
  }

  "<polygon points='{points}' fill='{fill}'><title>{band.name}</title></polygon>\n"
}

// A text element for each of the label's lines.
fn label(band: Band) -> List<Html> {
  box = band.label else return []
  fit = band.fit else panic("a band with a label has a fit")
  size = font_size * fit.zoom
  x = (box.x + box.width / 2.0).to_fixed(2)

  var texts = List<Html>()
  for row, line in lines_for(band.name, fit.form) {
    y = (box.y + (F64(row) + 0.5) * size).to_fixed(2)
    texts.push("<text x='{x}' y='{y}' font-size='{size.to_fixed(2)}'>{line}</text>\n")
  }

  texts
}

fn main() {
  options = Options {
    max_bands: 24,
    shared_label: label_size(["Other"]),
    min_zoom: 0.6,
    max_zoom: 3.0,
  }

  bands = streamgraph.lay_out(plays(), canvas, options).bands
  shapes = List.filled_by(bands.size, position => shape(bands[position], position))
  labels = bands.flat_map(band => label(band))

  picture: Html = """
    <svg xmlns='http://www.w3.org/2000/svg' viewBox='0 0 {canvas.width} {canvas.height}'>
    {shapes}<g font-family='monospace' text-anchor='middle' dominant-baseline='central'>
    {labels}</g>
    </svg>
    """

  Console.print(picture.text())
}
