// The Changing Coat, a game about when a hare should turn white.
import widgets/toasts
import widgets/tooltips
import ./hills
import ./play
import ./rules/game { Game }
import ./rules/scores { Scores }
import ./views/cards
import ./views/diary { Diary }
import ./views/ending { Ending }
import ./views/forecast { Forecast }
import ./views/molt { MoltBar }
import ./views/round { Round }
import ./views/stage { Hill }
import ./views/top_bar { TopBar }
import ./views/trial { Trial }

// These cover every handler and task on the page, and game.stet says what each method may do.
// Only Space and the button can press, and only the clock can let time go by.
claim never uses Game.press except [press, molt.HoldButton]
claim never uses Game.press except [play.hold_key, play.hold_pointer]
claim never uses Game.click except [molt.HoldButton]
claim never uses Game.step except [play.keep_time]

// A brown coat comes only from "Start over", "Try this autumn again" or a change of hillside.
claim never uses Game.start_over except [cards.Paused, Ending, play.follow_address]
claim never uses Game.new except [Game.start_over, play.game]

// Only Backspace and its button take back a tap.
claim never uses Game.take_back except [press, molt.TakeBackButton]

// Only the trial sets an aim or takes one back.
claim never uses Game.aim_for except [Trial]
claim never uses Game.clear_aim except [Trial]

// No score is given for part of an autumn.
claim before hills.record(autumn) { autumn.is_over() }
claim never uses Scores.add except [hills.record]

// During play, Space molts wherever the focus is. Enter still presses the other buttons.
fn press(event: KeyEvent) {
  claim if Game.press called { event.key == " " and not event.repeat }
  claim Game.press.calls.size <= 1
  claim if Game.take_back called { event.key == "Backspace" and not event.repeat }
  claim Game.take_back.calls.size <= 1
  claim if event.key == "Backspace" { Game.pause never called }

  // While Command is down, a Mac doesn't report that other keys have been let go.
  if event.key == "Meta" { play.release_keys() }
  if play.is_shortcut(event) { return }
  match event.key {
    // A Space that's left over from play mustn't press whichever button gets the focus next.
    " " if play.phase == :playing or event.repeat => {
      event.prevent_default()
      play.hold_key(event)
    }
    // Some browsers would go Back, which loses the autumn.
    "Backspace" => {
      event.prevent_default()
      if not event.repeat { play.take_back(event.time_stamp) }
    }
    "p" | "P" if not event.repeat => play.toggle_pause()
    "f" | "F" if not event.repeat => play.toggle_faster()
    "t" | "T" if not event.repeat => trial.open()
    else => {}
  }
}

fn let_go(event: KeyEvent) {
  claim play.release_key(event) called

  if event.key == " " and play.phase == :playing { event.prevent_default() }
  play.release_key(event)
}

view Page() {
  <main class="game dark" on.keydown={press(event)} on.keyup={let_go(event)}>
    <TopBar/>
    <div class="stage" class.viewing={play.pass_on_show is not none}>
      <Hill/>
      if play.pass_on_show is some(pass) { <cards.Overhead pass={pass}/> }
      match play.phase {
        :ready => <cards.Welcome/>
        :paused => <cards.Paused/>
        :over => <Ending/>
        :playing => {}
      }
    </div>
    <MoltBar/>
    <aside>
      <Forecast/>
      <Round/>
      <Diary key={play.autumn.season.seed}/>
    </aside>
    if trial.is_open { <Trial/> }
    <toasts.ToastList/>
    <tooltips.Tooltips/>
  </main>
}
