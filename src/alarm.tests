import ./players
import ./sailing { sail_for, sail_until, tipped }

test "the alarm counts down, names the side that's going down, and sends the fox to the other" {
  (way, tilting, rolling) = each(
    (
      Direction.left,
      "►►► TILTING LEFT! Run right. It rolls in N ►►►",
      "►►► ROLLING! Run right ►►►",
    ),
    (:right, "◄◄◄ TILTING RIGHT! Run left. It rolls in N ◄◄◄", "◄◄◄ ROLLING! Run left ◄◄◄"),
  )
  var voyage = tipped(way)
  for (seconds, ticks) in [("3", 10), ("2", 20), ("1", 20)] {
    for _ in 0..ticks {
      voyage.tick()
      expect message(voyage) == tilting.replace("N ◄", "{seconds} ◄").replace("N ►", "{seconds} ►")
    }
  }

  // A fox that stands still is carried toward the side that goes down.
  x = voyage.fox.paws.x
  for _ in 0..12 {
    voyage.tick()
    expect message(voyage) == rolling
  }

  expect (voyage.fox.paws.x - x) * F64(way.sign) > 1.0
}

test "in the sea, the fox is told to swim back, even in a jump" {
  var voyage = Voyage.new(1)
  sail_until(edit voyage, now => now.fox.is_in_sea, _ => :run(:right))
  sail_for(edit voyage, 80, _ => :run(:right))
  voyage.play(:jump)
  sail_for(edit voyage, 3, _ => :run(:right))
  expect voyage.fox.stance == :airborne and message(voyage) == "Brrr! Swim back to the ice"
}

test "a fox that cuts itself off on just enough ice is told that there isn't much left" {
  var voyage = Voyage.new(1)
  sail_until(edit voyage, now => now.fox.paws.x >= 13.0, _ => :run(:right))
  expect message(voyage) is none

  voyage.play(:stomp)  // This stops the run.
  voyage.play(:run(:left))
  sail_until(edit voyage, now => now.berg.ice.size() <= 200, _ => :stomp)

  // The small piece rolls first, and that alarm matters more.
  sail_until(edit voyage, now => now.berg.roll.phase is :steady, players.idle_move)
  expect voyage.ending is none and message(voyage) == "There isn't much ice left"
}
