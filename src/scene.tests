// At this size a pixel is one unit of the world, and the world's origin is in the middle.
import extra/tui { Frame }
import ./balance { Direction }
import ./fish
import ./players
import ./sailing { sail_for, sail_until, tipped }
import ./screens { painted_sea, pixels_where }

const columns = 80
const rows = 22

fn painted(voyage: Voyage) -> Picture { painted_sea(voyage, Effects.new(voyage)) }

// The middle of a pixel, in the world.
fn place_of(pixel: (Int, Int)) -> Point { vec2(F64(pixel.0) - 39.5, 21.5 - F64(pixel.1)) }

const arrow_ink = 0xffc94a
const eye_ink = 0x2a1410

data Arrow { points_down: Bool, height: F64 }

// Reads the arrow in the left or right half of the picture. Its tip is a row of one pixel.
fn arrow_on(picture: Picture, half: Direction) -> Arrow? {
  pixels = pixels_where(picture, color => color == arrow_ink)
    .map(place_of)
    .filter(place => (place.x < 0.0) == (half is :left))
  (top, bottom) = ((try pixels.first()).y, (try pixels.last()).y)
  widths = (pixels.count(place => place.y == top), pixels.count(place => place.y == bottom))
  expect widths == (3, 1) or widths == (1, 3)
  Arrow { points_down: widths.1 == 1, height: top }
}

test "an arrow sinks on the side that then goes down, and one rises on the other" {
  way = each(Direction.all)
  var voyage = tipped(way), sinking = List<F64>(), rising = List<F64>()
  expect arrow_on(painted(voyage), way) is none
  for _ in 0..50 {
    voyage.tick()
    picture = painted(voyage)
    down = arrow_on(picture, way) else panic("there's no arrow on the sinking side")
    up = arrow_on(picture, way.opposite()) else panic("there's no arrow on the rising side")
    expect down.points_down and not up.points_down
    sinking.push(down.height)
    rising.push(up.height)
  }

  expect sinking[9] < sinking[0] and rising[9] > rising[0]

  x = if way is :left { -8.0 } else { 8.0 }
  (near, far) = (voyage.berg.pose.to_grid(vec2(x, 0.0)), voyage.berg.pose.to_grid(vec2(-x, 0.0)))
  for _ in 0..20 { voyage.tick() }
  expect voyage.berg.pose.to_world(near).y < -1.0 and voyage.berg.pose.to_world(far).y > 1.0
  expect arrow_on(painted(voyage), way) is none
}

test "the picture shows the ice where it is, before, during and after a roll" {
  var voyage = tipped(each(Direction.all))
  for _ in 0..each(0, 50, 62, 120) { voyage.tick() }

  var frame = Frame.new((columns, rows)), glyphs = Set<Char>()
  painted(voyage).draw(edit frame, has_colors: false)
  ledge = voyage.ledge()
  for row, line in frame.text().lines() {
    for column, glyph in line.pad_end(columns).char_list() {
      // A sprite may hide the ice, and the ice's edge and the waves may fall either way.
      if "█▀▄hsc".contains("{glyph}") { continue }
      middle = vec2(F64(column) - 39.5, 21.0 - 2.0 * F64(row))
      around = List
        .filled_by(25, at => {
          voyage.berg.ice_at(middle + vec2(F64(at % 5 - 2), F64(at / 5 - 2)).scale(0.75))
        })
        .filter_map(cell => cell)

      glowing = around.count(cell => ledge.has(cell))
      if around.is_empty() {
        expect glyph is ' ' | '~'
      } else if glyph == '/' {
        expect glowing > 0
      } else if around.size == 25 and glowing == 0 and middle.y.abs() > 1.5 {
        expect glyph == if middle.y > 0.0 { '▒' } else { '░' }
        glyphs.add(glyph)
      }
    }
  }

  expect glyphs.size == 2
}

test "the ledge that a kick would take glows, on the side that the fox faces" {
  var voyage = Voyage.new(2), frame = Frame.new((columns, rows))
  way = each(Direction.all)
  if way is :left { voyage.play(:run(:left)) }
  painted(voyage).draw(edit frame, has_colors: false)
  glowing = frame.text().lines().filter_map(line => line.char_list().find('/'))
  expect not glowing.is_empty() and glowing.all(column => (column < 40) == (way is :left))

  // The fox's nose is its darkest part, and a fish's eye is under the water.
  nose = pixels_where(painted(voyage), color => color == eye_ink)
    .map(place_of)
    .filter(place => place.y > 0.0)
  expect nose.size == 1 and (nose[0].x < 0.0) == (way is :left)
  expect (nose[0] - voyage.fox.paws).length() < 6.0
}

test "a fish is drawn where it's frozen, until it's caught" {
  var voyage = tipped(:left)
  for _ in 0..120 { voyage.tick() }
  sail_until(edit voyage, now => fish.count(now.fishes, :caught) >= 2, players.patient_move)

  expect fish.count(voyage.fishes, :caught) == 2
  picture = painted(voyage)
  for each in voyage.fishes {
    place = voyage.berg.pose.place_of(each.cell)
    is_drawn = pixels_where(picture, color => color == sprites.color_of(each.kind))
      .any(pixel => (place_of(pixel) - place).length() < 1.5)
    expect is_drawn == (each.fate is :frozen)
  }
}

test "both arrows of a warning fit on a screen of any usual shape" {
  var voyage = tipped(each(Direction.all))
  voyage.tick()
  picture = painted_sea(voyage, Effects.new(voyage), each((44, 24), (60, 52), (200, 24)))

  // Each arrow has 25 pixels.
  expect pixels_where(picture, color => color == arrow_ink).size == 50
}

// On some of these 20 bergs, the stomp that strands the fox starts a warning too.
test "the arrows go when a voyage ends during a warning" {
  var seen = 0
  for seed in 0..20 {
    var voyage = Voyage.new(u32(seed))
    sail_for(edit voyage, 90, players.self_stranding_move)
    if voyage.ending is not none and voyage.berg.roll.phase is :warning(_, _) {
      expect pixels_where(painted(voyage), color => color == arrow_ink).is_empty()
      seen += 1
    }
  }

  expect seen > 0
}

test "without color, each kind of fish is drawn in its own letter, and nothing else is" {
  var frame = Frame.new((columns, rows))
  picture = painted(Voyage.new(2))
  picture.draw(edit frame, has_colors: false)
  (kind, letter) = each((fish.Kind.herring, 'h'), (:salmon, 's'), (:golden_cod, 'c'))
  inks = [sprites.color_of(kind), eye_ink]
  var seen = 0
  for row, line in frame.text().lines() {
    for column, glyph in line.char_list() {
      if glyph != Char(letter) { continue }
      expect [0, 1].any(half => inks.any(ink => picture.get(column, 2 * row + half) == ink))
      seen += 1
    }
  }

  expect seen >= 6
}

// This lets finale.tests see where the fox is drawn.
pub fn drawn_paws(voyage: Voyage, effects: Effects) -> Point {
  fox_figure(voyage, effects, zoom: 1.0).paws
}
