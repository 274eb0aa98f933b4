// These tests watch the boat in the picture, from the end of a voyage until the fox is aboard.
import system { FakeDisk, FakeLog }
import ./app { App }
import ./balance { Direction }
import ./effects { Effects }
import ./finale
import ./players
import ./sailing { sail_out }
import ./samples { env_with_home }
import ./scene
import ./screens { blank_sea, pixels_where, screen_of }
import ./voyage { Voyage }

with Env = env_with_home(), Log = FakeLog.new(), Fs, Disk, FileInfo, FileControl = FakeDisk.new()

const fur = 0xff8a2a

fn boat_pixels(voyage: Voyage, effects: Effects, size: (Int, Int)) -> List<(Int, Int)> {
  var picture = blank_sea(size)
  finale.paint_boat(edit picture, scene.camera_for(picture, voyage, effects), voyage, effects)
  pixels_where(picture, color => color != 0)
}

fn expect_rescue_by_water(voyage: Voyage, size: (Int, Int)) {
  var effects = Effects.new(voyage)
  for _ in 0..42 {
    effects.tick(voyage)
    var land = blank_sea(size)
    camera = scene.camera_for(land, voyage, effects)
    finale.paint_shore(edit land, camera, voyage, effects.seconds())
    expect boat_pixels(voyage, effects, size).all(((x, y)) => land.get(x, y) == 0)
  }

  // The fox can be seen, and all of it is between the bow and the stern, and below the cabin's top.
  var picture = blank_sea(size)
  scene.paint(edit picture, voyage, effects)
  (fox, boat) = (pixels_where(picture, color => color == fur), boat_pixels(voyage, effects, size))
  expect not fox.is_empty()
  for (x, y) in fox {
    expect boat.any(((column, row)) => column == x and row > y)
    expect boat.any(((_, row)) => row <= y)
  }
}

// Sets sail, naps, and then holds D until the card comes.
fn swum_off(seed: u32, naps: Int) -> App {
  var app = App.new(seed)
  app.obey(:proceed)
  for _ in 0..naps { app.obey(:nap) }
  sail_out(edit app, _ => :run(:right))
  expect screen_of(app).text().contains("A boat scoops up one very cold fox.")
  app
}

test "a fox that gets too cold just short of the coast is rescued from the sea" {
  expect_rescue_by_water(swum_off(each(u32(4), 58), 9).voyage, (80, 24))
}

test "with the coast far off, the boat comes from the right, and stops beside the fox" {
  voyage = swum_off(4321, 0).voyage
  expect_rescue_by_water(voyage, (80, 24))

  // Here a pixel is one unit, and the bow is eight ahead of the boat's middle.
  var effects = Effects.new(voyage), gaps = List<Int>()
  (fox, _) = scene.camera_for(blank_sea((300, 24)), voyage, effects).pixel_at(voyage.fox.paws)
  for tick in 1..=24 {
    effects.tick(voyage)
    if tick % 6 == 0 {
      bow = try boat_pixels(voyage, effects, (300, 24)).map(((x, _)) => x).min()
      gaps.push(bow + 8 - fox)
    }
  }

  expect gaps == [42, 27, 17, 14]
}

type Columns = Int where 24 <= it <= 140
type Rows = Int where 10 <= it <= 45
type Lead = Int where 0 <= it < 150

test "wherever the coast is, and on any screen, the boat keeps off the land and the fox gets in" (
  seed: u32,
  lead: Lead,
  columns: Columns,
  rows: Rows,
) {
  set_time_limit(120s)

  // The fox swims off one way or the other, or strands itself.
  swims: Direction? = each(some(Direction.right), some(Direction.left), none)
  for head_start in 1300 + lead..2400 by 150 {
    var voyage = Voyage.new(seed, head_start)
    sail_out(edit voyage, now => if swims is some(way) {
      :run(way)
    } else {
      players.self_stranding_move(now)
    })

    if voyage.ending != :shore { expect_rescue_by_water(voyage, (columns, rows)) }
  }
}

test "a fox that strands itself by the coast is rescued from the sea too" {
  var voyage = Voyage.new(1, 2250)
  sail_out(edit voyage, players.self_stranding_move)
  expect voyage.ending == :too_little_ice and voyage.coast_x() - voyage.fox.paws.x < 22.0
  expect_rescue_by_water(voyage, each((80, 24), (131, 35), (40, 12)))
}

test "a rescue can be painted on a screen with little or no sea" {
  voyage = swum_off(4, 9).voyage
  var effects = Effects.new(voyage), picture = blank_sea((each(0, 1, 7, 80), each(2, 3, 24)))
  for _ in 0..42 {
    effects.tick(voyage)
    expect scene.paint(edit picture, voyage, effects) succeeds
  }
}
