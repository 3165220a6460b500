// The title, the clock with its controls, and the quarter's score.
import icons { Icon }
import widgets/menus
import ../session { Speed }
import ../world/calendar { quarter_days, quarter_start }
import ../world/score

pub view TopBar() {
  <header>
    <h1>"Spending the Failure Allowance"</h1>
    <Clock/>
    <Controls/>
    <Scoreboard/>
    <Tools/>
  </header>
}

view Clock() {
  live hours_passed = session.now - quarter_start

  <div class="clock">
    <strong class="now">{calendar.moment(session.now)}</strong>
    <small class="day">"Day {min(@hours_passed / 24 + 1, quarter_days)} of {quarter_days}"</small>
    <progress aria-label="Quarter" max={quarter_days * 24} value={@hours_passed}></progress>
  </div>
}

view Controls() {
  <div class="controls">
    <button class="primary play" disabled={session.has_ended} on.click={session.toggle_playing()}>
      if session.is_playing {
        <Icon name={icons.pause}/>"Pause"
      } else {
        <Icon name={icons.play}/>"Play"
      }
    </button>
    <div class="segmented" role="group" aria-label="Speed">
      for speed in Speed.all {
        <button aria-pressed={speed == session.speed} on.click={session.set_speed(speed)}>
          {speed.label}
        </button>
      }
    </div>
    <button class="ghost" disabled={session.has_ended} on.click={session.pass(1)}>"+1 hour"</button>
    <button class="ghost" disabled={session.has_ended} on.click={session.pass(24)}>"+1 day"</button>
  </div>
}

view Tools() {
  <div class="tools">
    <menus.Menu class="ghost icon" aria-label="Start over" data-tip="Start over">
      view label() { <Icon name={icons.rotate_ccw}/> }
      <menus.MenuItem on.click={session.play_again()}>"Restart this quarter"</menus.MenuItem>
      <menus.MenuItem on.click={session.start_new_quarter()}>
        "Start a different quarter"
      </menus.MenuItem>
    </menus.Menu>
    <button
      class="ghost icon"
      aria-label="Help"
      data-tip="How it works"
      on.click={session.open_help()}
    >
      <Icon name={icons.circle_question_mark}/>
    </button>
  </div>
}

view Scoreboard() {
  live total = score.of_bank(session.quarter.bank.books)

  <dl class="scoreboard">
    <div><dt>"Features shipped"</dt><dd class="shipped">{@total.shipped.with_commas()}</dd></div>
    <div>
      <dt>"Customers disappointed"</dt>
      <dd class="disappointed">{@total.disappointed.with_commas()}</dd>
    </div>
  </dl>
}
