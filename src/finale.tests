// What's shown once a voyage has ended: the hop ashore, the ice that settles, and the boat.
import system { FakeDisk, FakeLog }
import ./app { App }
import ./players
import ./sailing { sail_out, sailed_to, stomped_about }
import ./samples { env_with_home }
import ./scene
import ./screens { blank_sea, painted_sea, pixels_where, screen_of }

with Env = env_with_home(), Log = FakeLog.new(), Fs, Disk, FileInfo, FileControl = FakeDisk.new()

// The effects once this many ticks have passed since the voyage's end.
fn effects_after(voyage: Voyage, ticks: Int) -> Effects {
  var effects = Effects.new(voyage)
  for _ in 0..ticks { effects.tick(voyage) }
  effects
}

test "the fox ends up on the land, whether it waits on the berg or swims ahead" {
  swims = each(false, true)
  var voyage = Voyage.new(2)
  sail_out(edit voyage, now => if swims and now.distance >= 2000 {
    :run(:right)
  } else {
    players.patient_move(now)
  })

  effects = effects_after(voyage, 60)
  expect voyage.ending == :shore and (voyage.distance < 2400) == swims
  expect escaping_fox(voyage, effects, zoom: 1.0) is some(fox) and fox.paws.x > voyage.coast_x()
}

fn expect_afloat(voyage: Voyage) {
  effects = effects_after(voyage, 40)
  afloat = berg_pose(voyage, effects)

  // The balance rounds its sines, which can put a lone cell out by a 70th of its height.
  sunk = voyage.berg.ice.cells().sum(cell => (0.5 - afloat.place_of(cell).y).clamp(0.0, 1.0))
  expect (sunk / F64(voyage.berg.ice.size())).is_near(0.62, 0.02)
  expect fox_paws(voyage, effects).y >= -1.0
  expect berg_pose(voyage, effects_after(voyage, 140)) == afloat
}

test "however a voyage ends, the ice is afloat two seconds later, and stays so" (seed: u32) {
  set_time_limit(120s)
  expect_afloat(stomped_about(seed, each(1..=4)))
}

// The reckless player ends berg 581 in a roll, and the other two while they're still over 4° from
// their attitude, one each way.
test "a piece that was tilted or turning at the end floats properly too" {
  expect_afloat(stomped_about(each(u32(581), 1537, 2027)))
}

// The stomping player's last stomp on berg 81 leaves it on six cells, high above the sea.
test "two seconds after a rescue, and from then on, the last of the ice is in the sea" {
  var app = sailed_to(81, 201, players.stomping_move)
  expect app.mode == :over and app.voyage.berg.ice.size() == 6
  for _ in 0..40 { app.tick() }
  for _ in 0..60 {
    // The sea's surface is at the bottom of row 11.
    rows = screen_of(app, has_colors: false).text().lines().map(row => "{row}")
    expect not rows[..11].any(row => row.contains("▒"))
    expect rows[12].contains("░") or rows[12].contains("▒")  // It's dry in a wave's trough.
    expect rows.any(row => row.contains("0 of 7 fish, for 0 points."))
    app.tick()
  }
}

// The reckless player ends berg 239 on a scrap that has a fish in it, and is far from afloat.
test "a fish in the last of the ice settles with it" {
  voyage = stomped_about(239)
  left = voyage.fishes.first_where(each => each.fate is :frozen) else panic("one is left")
  effects = effects_after(voyage, 40)
  picture = painted_sea(voyage, effects)

  place = berg_pose(voyage, effects).place_of(left.cell)
  expect (place - voyage.berg.pose.place_of(left.cell)).length() > 3.0
  (x, y) = scene.camera_for(picture, voyage, effects).pixel_at(place)
  expect [-1, 0, 1].any(down => picture.get(x, y + down) == sprites.color_of(left.kind))
}

// Berg 81's last six cells are high above the sea.
test "the fox rides the last of the ice down to the sea, and hops to the boat from there" {
  var voyage = Voyage.new(81)
  sail_out(edit voyage, players.stomping_move)

  var effects = Effects.new(voyage), last = voyage.fox.paws
  expect last.y > 8.0
  for tick in 1..=40 {
    effects.tick(voyage)
    paws = scene.drawn_paws(voyage, effects)
    expect (paws - last).length() < 2.5
    if tick <= 24 {
      on_grid = berg_pose(voyage, effects).to_grid(paws)
      expect (on_grid - voyage.berg.pose.to_grid(voyage.fox.paws)).length() < 0.001
    }

    last = paws
  }
}

test "a rescued fox ends up in the boat" {
  way = each(Direction.all)
  var voyage = Voyage.new(2)
  sail_out(edit voyage, _ => :run(way))
  effects = effects_after(voyage, 60)
  expect escaping_fox(voyage, effects, zoom: 1.0) is some(fox)
    and (fox.paws - boat_place(voyage, effects, zoom: 1.0)).length() < 4.0
}

const fur = 0xff8a2a

fn boat_pixels(voyage: Voyage, effects: Effects, size: (Int, Int)) -> List<(Int, Int)> {
  var picture = blank_sea(size)
  paint_boat(edit picture, scene.camera_for(picture, voyage, effects), voyage, effects)
  pixels_where(picture, color => color != 0)
}

fn expect_rescue_by_water(voyage: Voyage, size: (Int, Int)) {
  var effects = Effects.new(voyage)
  for _ in 0..42 {
    effects.tick(voyage)
    var land = blank_sea(size)
    camera = scene.camera_for(land, voyage, effects)
    paint_shore(edit land, camera, voyage, effects.seconds())
    expect boat_pixels(voyage, effects, size).all(((x, y)) => land.get(x, y) == 0)
  }

  // The fox can be seen, and all of it is between the bow and the stern, and below the cabin's top.
  picture = painted_sea(voyage, effects, size)
  (fox, boat) = (pixels_where(picture, color => color == fur), boat_pixels(voyage, effects, size))
  expect not fox.is_empty()
  for (x, y) in fox {
    expect boat.any(((column, row)) => column == x and row > y)
    expect boat.any(((_, row)) => row <= y)
  }
}

// Sets sail, naps, and then holds D until the card comes.
fn swum_off(seed: u32, naps: Int) -> App {
  var app = App.new(seed)
  app.obey(:proceed)
  for _ in 0..naps { app.obey(:nap) }
  sail_out(edit app, _ => :run(:right))
  expect screen_of(app).text().contains("A boat scoops up one very cold fox.")
  app
}

// After nine naps on berg 4 or 58, the coast is just too far to swim to, and there's no room for
// the boat between it and the fox.
test "a fox that gets too cold just short of the coast is rescued from the sea" {
  expect_rescue_by_water(swum_off(each(u32(4), 58), 9).voyage, (80, 24))
}

// The fox swims off at once, so any berg would do.
test "with the coast far off, the boat comes from the right, and stops beside the fox" {
  voyage = swum_off(4321, 0).voyage
  expect_rescue_by_water(voyage, (80, 24))

  // Here a pixel is one unit, and the bow is eight ahead of the boat's middle.
  var effects = Effects.new(voyage), gaps = List<Int>()
  (fox, _) = scene.camera_for(blank_sea((300, 24)), voyage, effects).pixel_at(voyage.fox.paws)
  for tick in 1..=24 {
    effects.tick(voyage)
    if tick % 6 == 0 {
      bow = try boat_pixels(voyage, effects, (300, 24)).map(((x, _)) => x).min()
      gaps.push(bow + 8 - fox)
    }
  }

  expect gaps == [42, 27, 17, 14]
}

type Columns = Int where 24 <= it <= 140
type Rows = Int where 10 <= it <= 45
type Lead = Int where 0 <= it < 150

test "wherever the coast is, and on any screen, the boat keeps off the land and the fox gets in" (
  seed: u32,
  lead: Lead,
  columns: Columns,
  rows: Rows,
) {
  set_time_limit(120s)

  // The fox swims off one way or the other, or strands itself.
  swims: Direction? = each(some(Direction.right), some(Direction.left), none)
  for head_start in 1300 + lead..2400 by 150 {
    var voyage = Voyage.new(seed, head_start)
    sail_out(edit voyage, now => if swims is some(way) {
      :run(way)
    } else {
      players.self_stranding_move(now)
    })

    if voyage.ending != :shore { expect_rescue_by_water(voyage, (columns, rows)) }
  }
}

// The head start leaves just 150 ticks to the shore.
test "a fox that strands itself by the coast is rescued from the sea too" {
  var voyage = Voyage.new(1, 2250)
  sail_out(edit voyage, players.self_stranding_move)
  expect voyage.ending == :too_little_ice and voyage.coast_x() - voyage.fox.paws.x < 22.0
  expect_rescue_by_water(voyage, each((80, 24), (131, 35), (40, 12)))
}

test "a rescue can be painted on a screen with little or no sea" {
  voyage = swum_off(4, 9).voyage
  var effects = Effects.new(voyage)
  size = (each(0, 1, 7, 80), each(2, 3, 24))
  for _ in 0..42 {
    effects.tick(voyage)
    expect painted_sea(voyage, effects, size) succeeds
  }
}
