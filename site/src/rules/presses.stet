// The presses that still matter: those that are down, and the taps since the last hold.
import ./coat { ticks_per_patch }

// What's pressing the button.
pub type Holder = pointer(Int) | key(Text)

// When an event happened, in milliseconds since the page opened.
pub type Millis = Int where it >= 0

// A press goes through these in order, though it may skip some. She molts while the button is held,
// and nothing can be taken back until every press is up.
pub type Stage =
  // It began during the hawk's view that's showing. It holds the button, but hasn't counted yet.
  | early(Holder)
  // It has counted, and is holding the button.
  | holding(Holder)
  // An aim has ended it, so it holds the button no longer, but it has yet to come up.
  | ended(Holder)
  // It has come up, or was a bare click, which has no holder.
  | up

pub data Press { stage: Stage, down_at: Millis, ticks_down: Int = 0 }

// The key or the pointer, until it comes up.
pub fn Press.holder(self) -> Holder? {
  match @stage {
    :early(holder) | :holding(holder) | :ended(holder) => holder
    :up => none
  }
}

// Every press is a tap until it outlasts a patch.
fn Press.is_hold(self) -> Bool { @ticks_down > ticks_per_patch }

// The latest is last.
pub type Presses { pub readonly all: List<Press> }
  // No press that has outlasted a patch is kept once it's up, so none can be taken back.
  claim every press in @all {
    if press.stage is :up { press.ticks_down <= 8 }
  }

pub fn Presses.new() -> Presses { Presses { all: [] } }

pub fn Presses.is_held(self) -> Bool {
  claim result == any holder: Holder { @is_held_by(holder) }

  @all.any(press => press.stage is :early(_) | :holding(_))
}

// Whether this holder is holding the button down.
pub spec fn Presses.is_held_by(self, holder: Holder) -> Bool {
  @all.any(press => press.stage == :early(holder) or press.stage == :holding(holder))
}

// Whether this holder has yet to come up, even if an aim has ended its press.
pub fn Presses.is_down(self, holder: Holder) -> Bool { @all.any(press => press.holder() == holder) }

pub fn Presses.are_all_up(self) -> Bool {
  claim result == not (any holder: Holder { @is_down(holder) })

  @all.all(press => press.stage is :up)
}

pub fn Presses.add(edit self, stage: Stage, now: Millis) {
  @all.push(Press { stage, down_at: now })
}

// If a release goes unheard, a holder can go down twice in one view. That counts once.
pub fn Presses.add_early(edit self, holder: Holder, now: Millis) {
  match @all.find_where(press => press.stage == :early(holder)) {
    some(i) => @all[i].down_at = now
    none => @add(:early(holder), now)
  }
}

pub fn Presses.drop_latest(edit self) { _ = @all.pop() }

// A tap is remembered as it comes up. A hold isn't, and nor is a press that never counted.
pub fn Presses.release(edit self, is_released: fn(Holder) -> Bool) {
  @all = @all.filter_map(press => {
    if not (press.holder() is some(holder) and is_released(holder)) { return press }
    if press.is_hold() or press.stage is :early(_) { none } else { Press { ..press, stage: :up } }
  })
}

pub fn Presses.end_view(edit self) {
  for edit press in @all {
    if press.stage is :early(holder) { press.stage = :holding(holder) }
  }
}

pub fn Presses.reach_aim(edit self) {
  for edit press in @all {
    if press.holder() is some(holder) { press.stage = :ended(holder) }
  }
}

// Lets one tick go by. The taps before a hold are forgotten.
pub fn Presses.step(edit self) {
  for edit press in @all {
    if press.stage is not :up { press.ticks_down += 1 }
  }

  hold = @all.find_last_where(press => press.is_hold()) else return
  @all = @all[..hold].filter(press => press.stage is not :up) + @all[hold..]
}
