// The Changing Coat, a game about when a hare should turn white.
import widgets/toasts
import widgets/tooltips
import ./clock
import ./controls
import ./hills
import ./play
import ./rules/game { Game }
import ./rules/scores { Scores }
import ./views/cards
import ./views/diary { Diary }
import ./views/ending { Ending }
import ./views/forecast { Forecast }
import ./views/molt { MoltBar }
import ./views/round { Round }
import ./views/stage { Stage }
import ./views/top_bar { TopBar }
import ./views/trial { Trial }

// These claims cover every handler and task on the page, and game.stet says what each method may
// do. Every press goes through one of two functions, whose own claims say which events count.
claim never uses Game.press except [controls.press_key, controls.press_pointer]

// Only Space and the molt button can get to those two, and only the button can click.
claim never uses controls.press_key except [controls.key_down, molt.HoldButton]
claim never uses controls.press_pointer except [molt.HoldButton]
claim never uses Game.click except [molt.HoldButton]

// Only the clock can let time go by, or bring on the ending.
claim never uses Game.step except [clock.keep_time]
claim never uses Game.finish except [clock.keep_time]

// A brown coat comes only from "Start over", "Try this autumn again" or a change of hillside.
claim never uses Game.start_over except [cards.Paused, Ending, play.follow_address]
claim never uses Game.new except [Game.start_over, play.game]

// Only Backspace and its button take back a tap.
claim never uses Game.take_back except [controls.key_down, molt.TakeBackButton]

// Only the trial sets an aim or takes one back.
claim never uses Game.aim_for except [Trial]
claim never uses Game.clear_aim except [Trial]

// No score is given for part of an autumn.
claim before hills.record(autumn) { autumn.is_over() }
claim never uses Scores.add except [hills.record]

view Page() {
  <main class="game dark" on.keydown={controls.key_down(event)} on.keyup={controls.key_up(event)}>
    <TopBar/>
    <Stage>
      if play.pass_on_show is some(pass) { <cards.Overhead pass={pass}/> }
      match play.phase {
        :ready => <cards.Welcome/>
        :paused => <cards.Paused/>
        :over => <Ending/>
        :playing => {}
      }
    </Stage>
    <MoltBar/>
    <aside>
      <Forecast/>
      <Round/>
      <Diary key={play.autumn.season.seed}/>
    </aside>
    if trial.is_open { <Trial/> }
    <toasts.ToastList/>
    <tooltips.Tooltips/>
  </main>
}
