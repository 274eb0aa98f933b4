// Says what a kick or a stomp would do if the fox made it now.
import ./berg
import ./ice { Ice }
import ./kick
import ./roll { Roll }
import ./theme { arrow }
import ./voyage { Voyage, min_cells }

// A dire line warns of a blow that would end the voyage.
pub data Line { text: Text, is_dire: Bool = false }

// From the bottom of the screen up.
pub fn lines(voyage: Voyage) -> List<Line> {
  claim result.any(line => line.text == "Kick: too little ice!") == voyage.is_stranded_by(:kick)
  claim result.any(line => line.text == "Stomp: too little ice!") == voyage.is_stranded_by(:stomp)

  if voyage.can_strike() { kick_lines(voyage) + stomp_lines(voyage) } else { [] }
}

fn kick_lines(voyage: Voyage) -> List<Line> {
  ledge = voyage.ledge()
  left = voyage.berg.remains(ledge, voyage.fox.paws)
  outcome = if left.size() < min_cells {
    Line { text: "Kick: too little ice!", is_dire: true }
  } else if ledge.is_empty() or voyage.berg.roll.phase is :rolling(_) {
    return []
  } else {
    Line { text: roll_after_kick(voyage.berg.roll, left) }
  }

  var found: List<Line> = [outcome]
  sunk = voyage.fishes.count(
    each => each.fate is :frozen and not left.has(each.cell) and not voyage.berg.is_dry(each.cell)
  )
  if sunk > 0 { found.push(Line { text: "Sinks {sunk} fish!" }) }
  found
}

// What becomes of the roll if a kick leaves this ice.
fn roll_after_kick(now: Roll, left: Ice) -> Text {
  var next = copy now
  next.advance(berg.lean_of(left, next.attitude))
  match next.phase {
    :warning(way, _) | :rolling(way) => "Kick: rolls {way.name} {arrow(way)}"
    :steady if now.phase is :steady => "Kick: no roll yet"
    :steady => "Kick: steadies it"
  }
}

fn stomp_lines(voyage: Voyage) -> List<Line> {
  left = voyage.berg.remains(kick.stomp_crack(voyage.berg, voyage.fox), voyage.fox.paws)
  if left.size() < min_cells {
    [Line { text: "Stomp: too little ice!", is_dire: true }]
  } else {
    []
  }
}
