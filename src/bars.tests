import system { FakeDisk, FakeLog }
import ./players
import ./sailing { sail_for, sail_until, sailed_to, tipped }
import ./samples { env_with_home }
import ./screens { color_of, screen_of }

with Env = env_with_home(), Log = FakeLog.new(), Fs, Disk, FileInfo, FileControl = FakeDisk.new()

fn status_line(voyage: Voyage, has_colors: Bool = true) -> Text {
  status(voyage, 69, has_colors).map(part => part.text).join("")
}

// The roll brings a herring up on the right by tick 120. A kick catches it then, or sinks it
// sooner.
test "the status line shows a fish that's caught or lost, and without color, its letter" {
  (wait, ticks, in_color, plain) = each(
    (120, 5, "Score 1  ○○○○○○●", "Score 1  hhscshH"),
    (0, 12, "Score 0  ○○○○○○·", "Score 0  hhscsh·"),
  )
  var voyage = tipped(:left)
  for _ in 0..wait { voyage.tick() }
  sail_for(edit voyage, ticks, _ => :run(:right))
  voyage.play(:kick)
  expect status_line(voyage).starts_with(in_color)
  expect status_line(voyage, has_colors: false).starts_with(plain)
}

test "in the sea, the fox's warmth runs down, even in a jump" {
  var voyage = Voyage.new(1)
  expect status_line(voyage)
    == "Score 0  ○○○○○○○  Warmth ━━━━━━━━━━  To shore  ────────────────────"
  sail_until(edit voyage, now => now.fox.is_in_sea, _ => :run(:right))
  sail_for(edit voyage, 80, _ => :run(:right))
  voyage.play(:jump)
  sail_for(edit voyage, 3, _ => :run(:right))
  expect voyage.fox.stance == :airborne
  expect status_line(voyage)
    == "Score 0  ○○○○○○○  Warmth ━━━───────  To shore  ━───────────────────"
}

test "the warmth gauge is amber for the fox's first three seconds in the sea, and then red" {
  var app = sailed_to(1, 0, players.idle_move)
  sail_until(edit app, now => now.fox.is_in_sea, _ => :run(:right))

  // After tick 114 there's none of the gauge left to color.
  for tick_in_sea in 1..=114 {
    expect color_of(screen_of(app), "━")
      == if tick_in_sea <= 60 { screens.amber } else { screens.red }
    sail_for(edit app, 1, _ => :run(:right))
  }
}

test "the status line tells of a fair wind once no fish are left in the ice" {
  var voyage = Voyage.new(2), planner = players.Planner.new()
  while voyage.ending is none {
    sail_for(edit voyage, 1, now => planner.move(now))
    is_fish_left = voyage.fishes.any(each => each.fate is :frozen)
    expect status_line(voyage).contains(if is_fish_left { "To shore" } else { "Fair wind" })
  }

  expect status_line(voyage).contains("Fair wind")
}
