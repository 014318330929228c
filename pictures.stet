// Simulated jobs for a furniture catalog. They work on a tiny drawing in place of a photograph, and
// have a checkpoint after each row.

pub module

const width = 26

// Every product is this sofa. A . is backdrop, a # is fabric and a | is wood.
const studio: List<Text> = [
  "..........................",
  "....################......",
  "....################......",
  "..####################....",
  "..####################....",
  "...||..............||.....",
  "..........................",
]

pub type Color = beige | red | green | blue
pub type Pixel = backdrop | clear | shade | wood | fabric(Color)
pub type Row = [Pixel; width]
pub data Picture { product: Int, rows: List<Row> }

pub type Effect = cutout | recolor(Color) | shadow

// A step with no input works on its product's studio photograph.
pub data Step { product: Int, effect: Effect }

// The rows that a job has drawn so far.
pub type Progress = List<Row>

// Returns the chain that applies some effects, in order, to a product's photograph.
pub fn chain(product: Int, effects: [Effect]) -> List<Step> {
  effects.map(effect => Step { product, effect })
}

// Draws a job's next row, and returns the picture if that was its last.
pub fn advance(step: Step, input: Frozen<Picture>?, edit progress: Progress?) -> Picture? {
  source = input else Frozen.of(photograph(step.product))
  if source.rows.is_empty() { return source.value }
  var rows = progress.take() else []
  y = rows.size
  var row = source.rows[y]
  for x in 0..width { row[x] = apply(step.effect, source, x, y) }
  rows.push(row)
  if rows.size == source.rows.size { return Picture { product: source.product, rows } }
  progress = rows
  none
}

fn photograph(product: Int) -> Picture {
  var rows = List.filled(studio.size, [Pixel.backdrop; width])
  for y, line in studio {
    for x, mark in line.bytes {
      if mark == '#' { rows[y][x] = :fabric(:beige) }
      if mark == '|' { rows[y][x] = :wood }
    }
  }

  Picture { product, rows }
}

fn apply(effect: Effect, source: Picture, x: Size, y: Size) -> Pixel {
  pixel = source.rows[y][x]
  match effect {
    :cutout => if pixel is :backdrop { :clear } else { pixel }
    :recolor(color) => if pixel is :fabric(_) { :fabric(color) } else { pixel }
    :shadow => {
      // The light comes from the top left.
      is_hidden = x >= 2 and y >= 1 and is_solid(source.rows[y - 1][x - 2])
      if is_hidden and not is_solid(pixel) { :shade } else { pixel }
    }
  }
}

fn is_solid(pixel: Pixel) -> Bool { pixel is :wood | :fabric(_) }

Picture is Shown {
  fn text(self) -> Text {
    var drawing = ""
    for row in @rows { drawing.add("{row.map(symbol).join("").trim_end()}\n") }

    drawing
  }
}

table symbol(pixel: Pixel) -> Str {
  :backdrop       => "."
  :clear          => " "
  :shade          => ":"
  :wood           => "|"
  :fabric(:beige) => "#"
  :fabric(:red)   => "R"
  :fabric(:green) => "G"
  :fabric(:blue)  => "B"
}
