test mix {
  0x000000, 0xff8040, 0.0 => 0x000000
  0x000000, 0xff8040, 0.5 => 0x7f4020
  0x000000, 0xff8040, 1.0 => 0xff8040
  0x102030, 0xff8040, 9.0 => 0xff8040
}

test "two pixels share a character, and those outside the picture are clipped" {
  var frame = Frame.new((2, 1))
  var picture = Picture.to_fill(frame)
  picture.set(1, 1, 0xff0000, :ground)
  picture.set(2, 0, 0x00ff00, :ground)
  picture.set(-1, 1, 0x00ff00, :ground)
  picture.draw(edit frame, has_colors: true)
  expect frame.text().trim_end() == " ▄"
  expect frame.runs()[0].last()?.style
    == Style { color: :rgb(255, 0, 0), background: :rgb(0, 0, 0) }
}

test plain_glyph {
  :open, :open     => " "
  :open, :ground   => "▒"
  :marked, :sunken => "/"
  :figure, :ground => "▀"
  :open, :figure   => "▄"
  :salmon, :marked => "s"
}
