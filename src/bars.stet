// The status line at the top of the screen, and the line of keys at the bottom.
import extra/tui { Frame, Run }
import ./fish { Fish }
import ./picture { Color }
import ./sprites
import ./theme { amber, bright, faint, on_panel, red }
import ./voyage { Voyage }

fn run(text: Str, color: Color) -> Run { Run { text, style: on_panel(color) } }

// Fills a frame of one row.
pub fn draw(edit frame: Frame, runs: [Run]) {
  frame.put(0, 0, " ".repeat(frame.columns), on_panel(faint))
  frame.put_row(1, 0, runs)
}

pub fn status(voyage: Voyage, columns: Size, has_colors: Bool = true) -> List<Run> {
  var runs: List<Run> = [
    run("Score ", faint),
    run("{fish.score(voyage.fishes)}".pad_end(3), bright),
  ]
  runs.extend(voyage.fishes.map(each => fish_mark(each, has_colors)))

  warmth = voyage.fox_warmth()
  runs.push(run("  Warmth ", faint))
  runs.extend(meter(warmth, 10, if warmth < 0.5 { red } else { amber }))

  runs.push(run(if voyage.has_fair_wind() { "  Fair wind " } else { "  To shore  " }, faint))
  runs.extend(meter(voyage.progress(), max(columns - 49, 4), bright))
  runs
}

fn fish_mark(fish: Fish, has_colors: Bool) -> Run {
  (letter, color) = (sprites.tone_of(fish.kind).glyph, sprites.color_of(fish.kind))
  match fish.fate {
    :frozen => run(if has_colors { "○" } else { letter }, color)
    :caught => if has_colors { run("●", color) } else { run(letter.upper_ascii(), color) }
    :lost => run("·", faint)
  }
}

fn meter(share: F64, width: Size, color: Color) -> List<Run> {
  filled = (share * F64(width)).round().to_int_clamped(0, width)
  [run("━".repeat(filled), color), run("─".repeat(width - filled), 0x3a4668)]
}

// Each is a key and what it does.
pub fn key_list(keys: [(Str, Str)]) -> List<Run> {
  keys.flat_map(((key, action)) => [run(key, bright), run(" {action}   ", faint)])
}
