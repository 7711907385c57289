// The one button, which turns presses into ticks of molting.
import ./autumn { Autumn }
import ./body { patch_count }
import ./coat { Coat, WhiteCount, full_growth, ticks_per_patch }
import ./taps { Taps }

// What's holding the button down. She molts until they've all let go.
pub type Holder = pointer(Int) | key(Text)

// When an event happened, in milliseconds since the page opened.
pub type Millis = Int where it >= 0

// A click belongs to a press if it comes within this long of the press going down or coming up.
const longest_click_lag = 100

// A tap can be taken back for this long after it goes down.
const time_to_take_back = 2000

pub type Button {
  holders: Set<Holder>,
  // The holders that went down during the hawk's view that's showing, and when. None has counted
  // yet.
  early: Map<Holder, Millis>,
  // The presses that an aim has ended, but that haven't come up. Each may still bring its click.
  ended: Set<Holder>,
  // Each press adds a patch's worth of ticks, and each tick of molting takes one off.
  ticks_owed: Int where it >= 0,
  // When the latest press went down or came up, unless its click has come.
  unclicked_at: Millis?,
  pub readonly taps: Taps,
}
  // A press that's let go during a hawk's view is never counted.
  claim every holder, _ in @early { @holders.has(holder) }

pub fn Button.new() -> Button {
  claim not result.is_molting() and result.early.is_empty() and result.unclicked_at is none

  Button {
    holders: Set(),
    early: Map(),
    ended: Set(),
    ticks_owed: 0,
    unclicked_at: none,
    taps: Taps(),
  }
}

pub fn Button.is_molting(self) -> Bool { not @holders.is_empty() or @ticks_owed > 0 }

// How many white patches a coat will end with, if the button is let go and play goes on.
pub spec fn Button.promised(self, coat: Coat) -> Int {
  min((coat.growth + @ticks_owed) / ticks_per_patch, patch_count)
}

// The same, but counting any taps too many for a whole coat.
pub spec fn Button.asked(self, coat: Coat) -> Int { (coat.growth + @ticks_owed) / ticks_per_patch }

// How many of the promised patches have yet to turn.
pub fn Button.waiting(self, coat: Coat) -> WhiteCount {
  claim result == @promised(coat) - coat.white_count()

  min(coat.growth + @ticks_owed, full_growth) / ticks_per_patch - coat.white_count()
}

pub spec fn Button.is_held_by(self, holder: Holder) -> Bool { @holders.has(holder) }

// Whether a press has yet to come up, even if an aim has ended it.
pub fn Button.is_down(self, holder: Holder) -> Bool { @holders.has(holder) or @ended.has(holder) }

// How many presses began during the hawk's view that's showing, and are still down.
pub spec fn Button.early_count(self) -> Int { @early.size }

// Whether a click now would be the latest press's own.
pub spec fn Button.awaits_click(self, now: Millis) -> Bool {
  @unclicked_at is some(then) and now - then <= 100
}

// Each tap is worth one more patch, whatever is already waiting and however much fur has grown.
fn Button.tap(edit self, holder: Holder?, down_at: Millis) {
  claim every coat: Coat { @promised(coat) == min(old @promised(coat) + 1, patch_count) }
  claim identical(@holders, old @holders)

  @ticks_owed += ticks_per_patch
  @taps.add(holder, down_at)
}

pub fn Button.press(edit self, holder: Holder, now: Millis) {
  claim every coat: Coat { @promised(coat) == min(old @promised(coat) + 1, patch_count) }
  claim @holders.has(holder) and @unclicked_at == now

  @holders.add(holder)
  @tap(holder, now)
  @unclicked_at = now
}

// A screen reader or voice control sends a bare click, which stands for a tap. Some send a press
// along with it, and that has been counted already.
pub fn Button.click(edit self, is_bare: Bool, now: Millis) {
  spec is_tap = is_bare and not (old self).awaits_click(now)
  claim every coat: Coat {
    @promised(coat) == min(old @promised(coat) + if is_tap { 1 } else { 0 }, patch_count)
  }

  claim @unclicked_at is none and identical(@holders, old @holders)

  has_press = @unclicked_at.take() is some(then) and now - then <= longest_click_lag
  if is_bare and not has_press { @tap(none, now) }
}

// This press counts only if it's still down when the view closes.
pub fn Button.press_during_view(edit self, holder: Holder, now: Millis) {
  claim @ticks_owed == old @ticks_owed
  claim @holders.has(holder) and @early.has(holder) and @unclicked_at == now

  @holders.add(holder)
  @early[holder] = now
  @unclicked_at = now
}

pub fn Button.end_view(edit self) {
  claim every coat: Coat {
    @promised(coat) == min(old @promised(coat) + old @early.size, patch_count)
  }

  claim @early.is_empty() and identical(@holders, old @holders)

  @ticks_owed += @early.size * ticks_per_patch
  for holder, down_at in @early { @taps.add(holder, down_at) }
  @early.clear()
}

pub fn Button.release(edit self, holder: Holder, now: Millis) {
  claim @ticks_owed == old @ticks_owed
  claim every other: Holder {
    @holders.has(other) == (old @holders.has(other) and other != holder)
  }

  // A screen reader may let a key's release through, and send a click in place of its press.
  if @is_down(holder) and @unclicked_at is not none { @unclicked_at = now }
  @holders.swap_remove(holder)
  @early.retain((other, _) => other != holder)
  @ended.swap_remove(holder)
  @taps.release(other => other == holder)
}

pub fn Button.release_keys(edit self) {
  claim @ticks_owed == old @ticks_owed
  claim every holder: Holder {
    @holders.has(holder) == (old @holders.has(holder) and holder is :pointer(_))
  }

  @holders.retain(holder => holder is :pointer(_))
  @early.retain((holder, _) => holder is :pointer(_))
  @ended.retain(holder => holder is :pointer(_))
  @taps.release(holder => holder is :key(_))
}

// Ends every press as if it had been let go, so the taps that are waiting stay.
pub fn Button.end_presses(edit self) {
  claim @holders.is_empty() and @ticks_owed == old @ticks_owed
  claim every holder: Holder { @is_down(holder) == old @is_down(holder) }

  for holder in @holders { @ended.add(holder) }
  @holders.clear()
  @early.clear()
}

// Taps are grown in order, so if any patch is waiting, the latest tap's is. Once that has turned
// it's too late, since no patch can turn brown again.
pub fn Button.can_take_back(self, coat: Coat, now: Millis) -> Bool {
  latest = @taps.all.last() else return false
  is_up = @holders.is_empty() and @ended.is_empty()
  is_up and now - latest.down_at <= time_to_take_back and @waiting(coat) > 0
}

pub fn Button.take_back(edit self, coat: Coat, now: Millis) {
  if not @can_take_back(coat, now) { return }
  @taps.drop_latest()

  // If the tap's patch has been started, only the rest of it is still owed.
  @ticks_owed -= min(@ticks_owed, ticks_per_patch)
}

// Lets one tick of the autumn go by.
pub fn Button.step(edit self, edit autumn: Autumn) {
  spec before = old autumn.coat
  spec can_grow = not old autumn.is_over() and before.growth < full_growth
  spec is_asked = not old @holders.is_empty() or old @ticks_owed > 0

  // She molts at one pace while the button is down or a tap is waiting, and at no other time.
  claim autumn.coat.growth == before.growth + if can_grow and is_asked { 1 } else { 0 }

  // Time spent holding counts toward what's waiting.
  claim @ticks_owed == max(old @ticks_owed - 1, 0)

  // No tap is lost as time goes by, and no patch comes unasked.
  claim if can_grow { @promised(autumn.coat) >= (old self).promised(before) }
  claim if can_grow and @holders.is_empty() {
    @promised(autumn.coat) == (old self).promised(before)
  }

  claim identical(@holders, old @holders)

  autumn.step(@is_molting())
  @ticks_owed = max(@ticks_owed - 1, 0)
  @taps.step()
}
