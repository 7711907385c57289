// The taps that have counted since the last hold, which are kept so that they can be taken back.
import ./button { Holder, Millis }
import ./coat { ticks_per_patch }

// Every press is a tap at first. It has a holder until it comes up, and a bare click never has one.
pub data Tap { down_at: Millis, holder: Holder?, ticks_down: Int = 0 }

// The latest is last.
pub type Taps { pub readonly all: List<Tap> }
  // No press that has outlasted a patch is among them.
  claim every tap in @all { tap.ticks_down <= 8 }

pub fn Taps.new() -> Taps { Taps { all: [] } }

pub fn Taps.add(edit self, holder: Holder?, down_at: Millis) { @all.push(Tap { down_at, holder }) }

pub fn Taps.drop_latest(edit self) { _ = @all.pop() }

pub fn Taps.release(edit self, is_released: fn(Holder) -> Bool) {
  for edit tap in @all {
    if tap.holder is some(holder) and is_released(holder) { tap.holder = none }
  }
}

// Lets one tick go by. A press that becomes a hold is forgotten, and so are the taps before it.
pub fn Taps.step(edit self) {
  for edit tap in @all {
    if tap.holder is not none { tap.ticks_down += 1 }
  }

  hold = @all.find_last_where(tap => tap.ticks_down > ticks_per_patch) else return
  @all.remove_range(0, hold + 1)
}
