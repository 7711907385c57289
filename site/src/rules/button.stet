// The one button, which turns presses into ticks of molting.
import ./autumn { Autumn }
import ./body { patch_count }
import ./coat { Coat, WhiteCount, full_growth, ticks_per_patch }
import ./presses { Holder, Millis, Presses, Stage }

// A click belongs to a press if it comes within this long of the press going down or coming up.
const longest_click_lag = 100

// A tap can be taken back for this long after it goes down.
const time_to_take_back = 2000

pub type Button {
  pub readonly presses: Presses,
  // Each press adds a patch's worth of ticks, and each tick of molting takes one off.
  ticks_owed: Int where it >= 0,
  // When the latest press went down or came up, unless its click has come.
  unclicked_at: Millis?,
}

pub fn Button.new() -> Button {
  claim not result.is_molting() and result.presses.all.is_empty() and result.unclicked_at is none

  Button { presses: Presses(), ticks_owed: 0, unclicked_at: none }
}

pub fn Button.is_molting(self) -> Bool { @presses.is_held() or @ticks_owed > 0 }

// How many white patches a coat will end with, if the button is let go and play goes on.
pub spec fn Button.promised(self, coat: Coat) -> Int {
  min((coat.growth + @ticks_owed) / ticks_per_patch, patch_count)
}

// The same, but counting any taps too many for a whole coat.
pub spec fn Button.asked(self, coat: Coat) -> Int { (coat.growth + @ticks_owed) / ticks_per_patch }

// How many of the promised patches have yet to turn.
pub fn Button.waiting(self, coat: Coat) -> WhiteCount {
  claim result == @promised(coat) - coat.white_count()

  min(coat.growth + @ticks_owed, full_growth) / ticks_per_patch - coat.white_count()
}

// Whether the button is held by just those that held it before.
spec fn Button.is_held_as(self, before: Button) -> Bool {
  every holder: Holder {
    @presses.is_held_by(holder) == before.presses.is_held_by(holder)
  }
}

// How many presses began during the hawk's view that's showing, and are still down.
pub spec fn Button.early_count(self) -> Int {
  @presses.all.count(press => press.stage is :early(_))
}

// Whether a click now would be the latest press's own.
pub spec fn Button.awaits_click(self, now: Millis) -> Bool {
  @unclicked_at is some(then) and now - then <= 100
}

// Each tap is worth one more patch, whatever is already waiting and however much fur has grown.
fn Button.tap(edit self, stage: Stage, now: Millis) {
  claim every coat: Coat { @promised(coat) == min(old @promised(coat) + 1, patch_count) }
  claim if stage is :up { @is_held_as(old self) }

  @ticks_owed += ticks_per_patch
  @presses.add(stage, now)
}

pub fn Button.press(edit self, holder: Holder, now: Millis) {
  claim every coat: Coat { @promised(coat) == min(old @promised(coat) + 1, patch_count) }
  claim @presses.is_held_by(holder) and @unclicked_at == now

  @tap(:holding(holder), now)
  @unclicked_at = now
}

// A screen reader or voice control sends a bare click, which stands for a tap. Some send a press
// along with it, and that has been counted already.
pub fn Button.click(edit self, is_bare: Bool, now: Millis) {
  spec is_tap = is_bare and not (old self).awaits_click(now)
  claim every coat: Coat {
    @promised(coat) == min(old @promised(coat) + if is_tap { 1 } else { 0 }, patch_count)
  }

  claim @unclicked_at is none and @is_held_as(old self)

  has_press = @unclicked_at.take() is some(then) and now - then <= longest_click_lag
  if is_bare and not has_press { @tap(:up, now) }
}

// This press counts only if it's still down when the view closes.
pub fn Button.press_during_view(edit self, holder: Holder, now: Millis) {
  spec was_early = old @presses.all.any(press => press.stage == :early(holder))
  claim @ticks_owed == old @ticks_owed
  claim @presses.all.any(press => press.stage == :early(holder)) and @unclicked_at == now
  claim @early_count() == old @early_count() + if was_early { 0 } else { 1 }

  @presses.add_early(holder, now)
  @unclicked_at = now
}

pub fn Button.end_view(edit self) {
  claim every coat: Coat {
    @promised(coat) == min(old @promised(coat) + old @early_count(), patch_count)
  }

  claim @early_count() == 0 and @is_held_as(old self)

  @ticks_owed += @presses.all.count(press => press.stage is :early(_)) * ticks_per_patch
  @presses.end_view()
}

pub fn Button.release(edit self, holder: Holder, now: Millis) {
  claim @ticks_owed == old @ticks_owed
  claim every other: Holder {
    @presses.is_held_by(other) == (old @presses.is_held_by(other) and other != holder)
  }

  // A screen reader may let a key's release through, and send a click in place of its press.
  if @presses.is_down(holder) and @unclicked_at is not none { @unclicked_at = now }
  @presses.release(other => other == holder)
}

pub fn Button.release_keys(edit self) {
  claim @ticks_owed == old @ticks_owed
  claim every holder: Holder {
    @presses.is_held_by(holder) == (old @presses.is_held_by(holder) and holder is :pointer(_))
  }

  @presses.release(holder => holder is :key(_))
}

// Ends every press as if it had been let go, so the taps that are waiting stay.
pub fn Button.reach_aim(edit self) {
  claim not @presses.is_held() and @ticks_owed == old @ticks_owed
  claim every holder: Holder { @presses.is_down(holder) == old @presses.is_down(holder) }

  @presses.reach_aim()
}

// Taps are grown in order, so if any patch is waiting, the latest tap's is. Once that has turned
// it's too late, since no patch can turn brown again.
pub fn Button.can_take_back(self, coat: Coat, now: Millis) -> Bool {
  latest = @presses.all.last() else return false
  @presses.are_all_up() and now - latest.down_at <= time_to_take_back and @waiting(coat) > 0
}

pub fn Button.take_back(edit self, coat: Coat, now: Millis) {
  if not @can_take_back(coat, now) { return }
  @presses.drop_latest()

  // If the tap's patch has been started, only the rest of it is still owed.
  @ticks_owed -= min(@ticks_owed, ticks_per_patch)
}

// Lets one tick of the autumn go by.
pub fn Button.step(edit self, edit autumn: Autumn) {
  spec before = old autumn.coat
  spec can_grow = not old autumn.is_over() and before.growth < full_growth
  spec is_asked = old @presses.is_held() or old @ticks_owed > 0

  // She molts at one pace while the button is down or a tap is waiting, and at no other time.
  claim autumn.coat.growth == before.growth + if can_grow and is_asked { 1 } else { 0 }

  // Time spent holding counts toward what's waiting.
  claim @ticks_owed == max(old @ticks_owed - 1, 0)

  // No tap is lost as time goes by, and no patch comes unasked.
  claim if can_grow { @promised(autumn.coat) >= (old self).promised(before) }
  claim if can_grow and not @presses.is_held() {
    @promised(autumn.coat) == (old self).promised(before)
  }

  claim @is_held_as(old self)

  autumn.step(@is_molting())
  @ticks_owed = max(@ticks_owed - 1, 0)
  @presses.step()
}
