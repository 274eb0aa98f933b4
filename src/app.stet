// The state of the whole program, and what each command does to it. It knows nothing about the
// screen.
import ./effects { Effects }
import ./expedition { Expedition, Leg }
import ./fish
import ./logbook { Logbook }
import ./logbook_file { Filing }
import ./nap
import ./voyage { Move, Voyage }

// `over` is the end of a single berg. An expedition's legs end in one of the last two.
pub type Mode = title | sailing | paused | over | between_legs | expedition_over

// `proceed` sets sail, resumes or goes on from a card. `retry` starts the same berg or expedition
// again, and `embark` starts an expedition.
pub type Command = play(Move) | nap | pause | proceed | retry | embark | toggle_logbook

pub type LogbookPage = listing(Logbook) | unreadable

pub type App {
  pub readonly mode: Mode = :title,
  pub readonly voyage: Voyage,
  pub readonly effects: Effects,
  // The one that the voyage is a leg of.
  pub readonly expedition: Expedition? = none,
  // Set once the expedition is over.
  pub readonly filing: Filing? = none,
  // What the logbook held when it was opened, or none if it's closed.
  pub readonly open_logbook: LogbookPage? = none,
  // Of the voyages that have ended since the program started.
  pub readonly best_score: Int = 0,
}
  // An end card is up exactly when the voyage is over, and its score has been counted by then.
  claim (@mode is :over | :between_legs | :expedition_over) == (@voyage.ending is not none)
  claim @voyage.ending is none or @best_score >= fish.haul(@voyage.fishes)
  claim every method { @best_score >= old @best_score }
  claim @open_logbook is none or @mode is :title | :over | :expedition_over
  claim (@filing is not none) == (@mode is :expedition_over)
  claim match @expedition {
    none => @voyage.head_start == 0 and @mode is not :between_legs | :expedition_over
    some(expedition) => @mode is not :title | :over
      and (@mode is :expedition_over) == (expedition.outcome is not none)
      and is_latest_leg(@voyage, expedition)
  }

// The voyage is the leg after those that are counted until it ends, and then it's the last of them.
spec fn is_latest_leg(voyage: Voyage, expedition: Expedition) -> Bool {
  earlier = expedition.legs.size - if voyage.ending is none { 0 } else { 1 }
  earlier >= 0
    and Int(voyage.seed) == (Int(expedition.first_berg) + earlier) % 4294967296
    and voyage.head_start == 300 * earlier
    and (voyage.ending is none
      or (voyage.ending == expedition.legs[earlier].ending
        and fish.haul(voyage.fishes) == expedition.legs[earlier].points))
}

pub fn App.new(seed: u32) -> App {
  voyage = Voyage.new(seed)
  App { effects: Effects.new(voyage), voyage }
}

pub fn App.obey(edit self, command: Command) {
  // No key but a nap's saves anything, and an open logbook heeds only the one that closes it.
  claim never uses files except [files.read, App.take_nap]
  claim App.take_nap.calls.size == if old @mode is :sailing and command is :nap { 1 } else { 0 }
  claim if old @open_logbook is not none {
    identical(self, App {
      ..old self,
      open_logbook: if command is :toggle_logbook { none } else { old @open_logbook },
    })
  }

  // Only a move or a nap touches a voyage that's under way, and only a nap uses up its time.
  claim old @open_logbook is not none or match (old @mode, command) {
    (:sailing, :play(move)) => identical(@voyage, (old @voyage).after_move(move))
    (:sailing, :nap) => has_waited(old @voyage, @voyage, nap.length(old @voyage))
    (:paused, :retry) if old @expedition is not none => identical(self, old self)
    (:over | :between_legs, :proceed)
      | (:over | :paused | :expedition_over, :retry)
      | (:title | :over, :embark) => @voyage.ticks == 0 and @mode is :sailing
    (:expedition_over, :proceed) => @mode is :title and @voyage.seed == old @voyage.seed +% 1
    else => identical(@voyage, old @voyage)
  }

  // No key takes back a leg or a rescue, and a new expedition has none.
  claim old @open_logbook is not none or match (old @mode, command) {
    (:title | :over, :embark) => @expedition == Expedition.new(old @voyage.seed)
    (:expedition_over, :retry) =>
      @expedition == (old @expedition).map(was => Expedition.new(was.first_berg))
    (:expedition_over, :proceed) => @expedition is none
    (:sailing, :nap) => counts_an_ended_leg(old self, self)
    else => @expedition == old @expedition
  }

  if @open_logbook is not none {
    if command is :toggle_logbook { @open_logbook = none }
    return
  }

  match (@mode, command) {
    (:sailing, :play(move)) => {
      @voyage.play(move)
      @effects.watch(@voyage)
    }
    (:sailing, :nap) => @take_nap()
    (:sailing, :pause) => @mode = :paused
    (:title, :proceed | :play(:jump)) | (:paused, :proceed | :pause) => @mode = :sailing
    (:over, :proceed) => @start(:single_berg(@voyage.seed +% 1))
    (:over | :paused, :retry) if @expedition is none => @start(:single_berg(@voyage.seed))
    (:title | :over, :embark) => @start(:next_leg(Expedition.new(@voyage.seed)))
    (:between_legs, :proceed) => if @expedition is some(expedition) {
      @start(:next_leg(expedition))
    }
    (:expedition_over, :retry) => if @expedition is some(expedition) {
      @start(:next_leg(Expedition.new(expedition.first_berg)))
    }
    (:expedition_over, :proceed) => @start(:title_card(@voyage.seed +% 1))
    (:title | :over | :expedition_over, :toggle_logbook) => {
      @open_logbook = if logbook_file.read() is some(book) { :listing(book) } else { :unreadable }
    }
    else => {}
  }
}

// A berg can wait behind the title card, or set sail alone or as an expedition's next leg.
type Start = title_card(u32) | single_berg(u32) | next_leg(Expedition)

// Every voyage after the first starts here, and only the best score carries over to it.
fn App.start(edit self, start: Start) {
  (mode, voyage, expedition): (Mode, Voyage, Expedition?) = match start {
    :title_card(seed) => (:title, Voyage.new(seed), none)
    :single_berg(seed) => (:sailing, Voyage.new(seed), none)
    :next_leg(expedition) => (:sailing, expedition.next_voyage(), expedition)
  }

  self = App { mode, effects: Effects.new(voyage), voyage, expedition, best_score: @best_score }
}

spec fn has_one_more_leg(before: Expedition, after: Expedition) -> Bool {
  after.first_berg == before.first_berg
    and after.legs.size == before.legs.size + 1
    and after.legs[..before.legs.size] == before.legs
}

// If a leg has ended between these two, it's been counted once. Otherwise the tally is the same.
spec fn counts_an_ended_leg(before: App, after: App) -> Bool {
  match (before.expedition, after.expedition) {
    (some(was), some(now)) if before.mode is :sailing and after.voyage.ending is not none =>
      has_one_more_leg(was, now)
    else => after.expedition == before.expedition
  }
}

pub fn App.tick(edit self) {
  claim identical(
    some(@voyage),
    if old @mode is :sailing { (old @voyage).after_tick() } else { some(old @voyage) },
  )
  claim @best_score == old @best_score
    or (@voyage.ending is not none and @best_score == fish.haul(@voyage.fishes))

  // A leg is counted in the tick that ends it, and in no other.
  claim counts_an_ended_leg(old self, self)

  // An expedition goes to the logbook once, in the tick that ends it.
  claim logbook_file.record.calls.size
    == if old @mode is :sailing and @mode is :expedition_over { 1 } else { 0 }
  claim every logbook_file.record(entry) returned _ {
    @expedition is some(ended) and logbook.entry_for(ended) == entry
  }

  if @mode is :paused { return }
  if @mode is :sailing { @voyage.tick() }
  @effects.tick(@voyage)

  if @mode is :sailing and @voyage.ending is some(ending) {
    points = fish.score(@voyage.fishes)
    @best_score = max(@best_score, points)
    if edit @expedition is some(expedition) {
      expedition.finish_leg(Leg { ending, points })
      @filing = save_if_over(expedition)
    }

    @mode = end_card_for(@expedition)
  }
}

fn save_if_over(expedition: Expedition) -> Filing? {
  logbook_file.record(try logbook.entry_for(expedition))
}

// The card that follows a voyage, once it has been counted.
fn end_card_for(expedition: Expedition?) -> Mode {
  match expedition {
    none => :over
    some(trip) if trip.outcome is none => :between_legs
    some(_) => :expedition_over
  }
}

spec fn has_waited(before: Voyage, after: Voyage, ticks: Int) -> Bool {
  nap.after_waiting(before, ticks) is some(waited)
    and identical(after, waited)
    and after.ticks == before.ticks + ticks
}

fn App.take_nap(edit self) {
  proved require @mode is :sailing
  claim has_waited(old @voyage, @voyage, nap.length(old @voyage))
  claim counts_an_ended_leg(old self, self)

  // It saves only as a tick does, and just once if it ends an expedition.
  claim never uses files except [App.tick]
  claim logbook_file.record.calls.size == if @mode is :expedition_over { 1 } else { 0 }

  length = nap.length(@voyage)
  for slept in 0..length {
    invariant has_waited(old @voyage, @voyage, slept) and counts_an_ended_leg(old self, self)
    invariant @best_score >= old @best_score and @mode is not :title | :paused

    @tick()
  }

  if length > 0 { @effects.wake_fox() }
}
