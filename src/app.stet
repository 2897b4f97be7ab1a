// The state of the whole game. This module knows nothing about the terminal or the clock.
import ./bests { Bests, Category }
import ./crossings { Crossing }
import ./ghost { Ghost }
import ./head { Contact }
import ./pace { Pace }
import ./race { Race }
import ./rival

// How long the last moment of a race stays on the screen.
const ending_ticks = 16

// While the player is choosing, the race is the rival's demonstration.
pub type Stage = choosing | racing | paused | ending(ticks_left: Size) | results

// Whether every best is saved, or else a save is due, or the last one failed.
pub type Saving = saved | due | failed

pub type App {
  pub readonly crossing: Crossing,
  pub readonly pace: Pace = :full,
  pub readonly race: Race,
  pub readonly rival: Frozen<rival.Run>,
  pub readonly ghost: Ghost? = none,
  pub readonly stage: Stage = :choosing,
  pub readonly saving: Saving = :saved,
  // A tap waits here for the next tick.
  tapped: Contact? = none,
  // The paces at which the player's race has had a tick. One that was only tried in a pause isn't
  // among them.
  paces_raced: Set<Pace> = Set(),
  // The current race is added when it's left, so that its results can be set beside the best
  // before it.
  bests: Bests = Bests.new(),
}
  // The player's race gives way to its ending and its results exactly when it's over.
  claim @stage is :choosing or (@stage is :ending(_) | :results) == (@race.outcome() is not none)
  claim if @stage is :ending(ticks_left) { ticks_left <= ending_ticks }
  // The races that the results compare are all on the same course.
  claim @race.course == @crossing.course() and @rival.race.course == @crossing.course()
  // The player's race has a ghost exactly if there's a best. It's that best's, and is as many ticks
  // in as the player, until it finishes.
  claim if @ghost is some(ghost) {
    @stage is not :choosing
      and identical(
        @bests.races.get(Category { crossing: @crossing, pace: @pace }),
        some(ghost.best),
      )
      and ghost.ticks == min(@race.ticks, ghost.best.ticks)
  } else {
    @stage is :choosing or not @bests.races.has(Category { crossing: @crossing, pace: @pace })
  }
  // The pace changes only in the list of courses or in a pause, and changing it moves nothing.
  claim every method {
    @pace == old @pace
      or (@stage is :choosing | :paused and @stage == old @stage and identical(@race, old @race))
  }
  // A new best is unsaved until a save works, whatever is raced or left meanwhile.
  claim every method except [note_save] {
    if old @saving is not :saved or (@is_new_best() and not (old self).is_new_best()) {
      @saving is not :saved
    }
  }

pub fn App.new(crossing: Crossing, take bests: Bests = Bests.new()) -> App {
  App {
    crossing,
    race: Race.new(crossing.course()),
    rival: Frozen.of(rival.Run.new(crossing.course())),
    bests,
  }
}

fn App.category(self) -> Category { Category { crossing: @crossing, pace: @pace } }

// Returns the course's best at the chosen pace.
pub fn App.best(self, crossing: Crossing) -> read Frozen<Race>? {
  @bests.races.get(Category { crossing, pace: @pace })
}

// Returns the ghost of this course's best at `pace`, as many ticks in as the current race.
fn App.ghost_at(self, pace: Pace) -> Ghost? {
  best = try @bests.races.get(Category { crossing: @crossing, pace })
  Ghost.new(best, @race.ticks)
}

// Whether the race has had a tick at a pace other than the current one. In a pause, that's whether
// going on would mix its paces.
pub fn App.mixes_paces(self) -> Bool { @paces_raced.any(pace => pace != @pace) }

// Whether the current race has arrived, and faster than any before it on this course at this pace.
// One that was partly run at another pace is a best at neither.
pub fn App.is_new_best(self) -> Bool {
  if @stage is :choosing or @race.outcome() != :arrived { return false }
  if @mixes_paces() { return false }
  best = @best(@crossing) else return true
  @race.ticks < best.ticks
}

// Whether `after` are the right bests for a player who has run the race in `before`. Only their
// own faster arrival, raced wholly at its pace, replaces one, and none is ever lost.
spec fn keeps_bests(before: App, after: Bests) -> Bool {
  every category: Category {
    earlier = before.bests.races.get(category)
    is_faster = category.crossing == before.crossing
      and category.pace == before.pace
      and before.stage is :ending(_) | :results
      and before.race.outcome() == :arrived
      and not (earlier is some(best) and best.ticks <= before.race.ticks)
      and every pace in before.paces_raced { pace == category.pace }

    if is_faster {
      after.races.get(category) is some(best) and identical(best.value, before.race)
    } else {
      identical(after.races.get(category), earlier)
    }
  }
}

// Returns the bests, with the current race if it's one.
pub fn App.bests_so_far(self) -> Bests {
  claim keeps_bests(self, result)

  var all = @bests
  if @is_new_best() { all.put(@category(), @race) }
  all
}

pub fn App.note_save(edit self, is_saved: Bool) {
  claim identical(self, App { ..old self, saving: if is_saved { :saved } else { :failed } })

  @saving = if is_saved { :saved } else { :failed }
}

// Nothing of the last race is carried over, or of the rival's demonstration.
spec fn App.is_lined_up(self, crossing: Crossing) -> Bool {
  @crossing == crossing and @race.is_at_start() and @tapped is none and @paces_raced.is_empty()
}

// Leaves the current race for the list of courses.
pub fn App.choose(edit self, crossing: Crossing) {
  claim keeps_bests(old self, @bests) and @pace == old @pace and @saving == old @saving
  claim @is_lined_up(crossing) and @stage is :choosing

  self = App { ..App.new(crossing, @bests_so_far()), pace: @pace, saving: @saving }
}

// Leaves the current race, and lines up for a new one.
pub fn App.start(edit self, crossing: Crossing) {
  claim keeps_bests(old self, @bests) and @pace == old @pace and @saving == old @saving
  claim @is_lined_up(crossing) and @stage is :racing

  @choose(crossing)
  @ghost = @ghost_at(@pace)
  @stage = :racing
}

// This does nothing outside the list of courses or a pause.
pub fn App.set_pace(edit self, pace: Pace) {
  claim match old @stage {
    :choosing => identical(self, App { ..old self, pace })
    :paused => identical(self, App { ..old self, pace, ghost: @ghost })
    :racing | :ending(_) | :results => identical(self, old self)
  }

  if @stage is not :choosing | :paused { return }
  if @stage is :paused { @ghost = @ghost_at(pace) }
  @pace = pace
}

pub fn App.toggle_pause(edit self) {
  claim identical(self, App { ..old self, stage: @stage })
  claim match old @stage {
    :racing => @stage is :paused
    :paused => @stage is :racing
    :choosing | :ending(_) | :results => @stage == old @stage
  }

  if @stage is :racing { @stage = :paused } else if @stage is :paused { @stage = :racing }
}

// A tap also ends a pause, so that the player can come back in on the beat.
pub fn App.tap(edit self, contact: Contact) {
  // It takes the place of any tap that's still waiting.
  claim if old @stage is :racing | :paused {
    identical(self, App { ..old self, tapped: contact, stage: :racing })
  } else {
    identical(self, old self)
  }

  if @stage is not :racing | :paused { return }
  @tapped = contact
  @stage = :racing
}

pub fn App.tick(edit self) {
  // A waiting tap is used once, in the next tick of the race. A race that's over leads to its
  // results, and they stay.
  claim match old @stage {
    :choosing => @stage is :choosing
    :racing => identical(@race, (old @race).ticked(old @tapped))
      and @tapped is none
      and @stage is :racing | :ending(_)
    :ending(ticks_left) =>
      identical(@race, old @race) and (@stage is :results or @stage == :ending(ticks_left - 1))
    :paused | :results => identical(self, old self)
  }

  claim identical(@bests, old @bests) and @pace == old @pace and @crossing == old @crossing

  // Each tick of the player's race counts toward the pace that it ran at, and nothing else does.
  claim every pace: Pace {
    has_raced = old @stage is :racing and @race.ticks > old @race.ticks
    @paces_raced.has(pace) == ((old @paces_raced).has(pace) or (has_raced and pace == @pace))
  }

  // A save falls due as a race arrives or is scorched, exactly if some best is unsaved.
  claim if old @stage is :racing and @race.outcome() is not none {
    @saving == if @is_new_best() or old @saving is not :saved { :due } else { :saved }
  } else {
    @saving == old @saving
  }

  match @stage {
    :choosing if @race.outcome() is none => @race.tick(rival.tap(@race))
    :choosing => @race = Race.new(@crossing.course())
    :racing => {
      @race.tick(@tapped.take())
      if @race.ticks > 0 {
        @paces_raced.add(@pace)
        if edit @ghost is some(ghost) { ghost.tick() }
      }

      if @race.outcome() is not none {
        @stage = :ending(ending_ticks)
        if @is_new_best() or @saving is :failed { @saving = :due }
      }
    }
    :ending(0) => @stage = :results
    :ending(ticks_left) => @stage = :ending(ticks_left - 1)
    :paused | :results => {}
  }
}
