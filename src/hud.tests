import ./balance { Direction }
import ./players
import ./sailing { sail_out, tipped }

// What `draw_guidance` writes on a blank sea. It's much quicker to draw than the whole screen.
pub fn guidance(voyage: Voyage) -> Frame {
  var frame = Frame.new((80, 22))
  draw_guidance(edit frame, Picture.to_fill(frame), voyage, Effects.new(voyage))
  frame
}

test balance_gauge {
  none                                  => "◄······│······►"
  Lean { direction: :left, steps: 5 }   => "◄····■■│······►"
  Lean { direction: :right, steps: 11 } => "◄······│■■■■■·►"
  Lean { direction: :right, steps: 12 } => "◄······│■■■■■■►"
}

test "the balance gauge is full on the side that's warned of" {
  (way, gauge) = each((Direction.left, "◄■■■■■■│······►"), (:right, "◄······│■■■■■■►"))
  voyage = tipped(way)
  expect guidance(voyage).text().contains(gauge)
}

test "there's no guidance once a voyage is over" {
  var voyage = Voyage.new(2), planner = players.Planner.new()
  sail_out(edit voyage, now => planner.move(now))
  expect guidance(voyage).text().is_blank() and voyage.ledge().is_empty()
}
