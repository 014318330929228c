fn run(step: Step, input: Frozen<Picture>?) -> Frozen<Picture> {
  var progress: Progress? = none
  for rows_drawn in 1..studio.size {
    expect advance(step, input, edit progress) is none
    expect progress?.size == rows_drawn
  }

  Frozen.of(advance(step, input, edit progress) else panic("the last row ends the job"))
}

test "a sofa is cut out, recolored and given a shadow, a row at a time" {
  var picture: Frozen<Picture>? = none
  for step in chain(7, [:cutout, :recolor(:red), :shadow]) { picture = run(step, picture) }
  sofa = picture else panic("the chain has steps")
  expect sofa.product == 7
  expect "{sofa.value}".lines() == [
    "",
    "    RRRRRRRRRRRRRRRR",
    "    RRRRRRRRRRRRRRRR::",
    "  RRRRRRRRRRRRRRRRRRRR",
    "  RRRRRRRRRRRRRRRRRRRR::",
    "   ||::::::::::::::||:::",
    "     ::              ::",
  ]
}

test "recoloring a photograph leaves its backdrop and its legs alone" {
  sofa = run(Step { product: 1, effect: :recolor(:blue) }, none)
  expect "{sofa.value}" == studio.join("\n").replace("#", "B") + "\n"
}

test "a picture with no rows is done at once" {
  blank = Picture { product: 1, rows: [] }
  var progress: Progress? = none
  expect advance(Step { product: 1, effect: :shadow }, Frozen.of(blank), edit progress) == blank
}

test "any job on any picture ends, with one of the same size" (step: Step, source: Picture) {
  input = Frozen.of(source)
  var progress: Progress? = none
  for _ in 1..source.rows.size { expect advance(step, input, edit progress) is none }
  expect advance(step, input, edit progress) is some(output)
    and output.product == source.product
    and output.rows.size == source.rows.size
}
