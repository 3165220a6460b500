// The quarter that's on the screen, and the clock that moves it.
import storage
import widgets/dialog
import widgets/toasts
import ./rules/services { Service }
import ./world/bank { Order }
import ./world/calendar
import ./world/quarter { Diary, Quarter, catch_up, replay }

// This seed's quarter opens with one team frozen, so there's something to look into at once.
const first_seed = 30

pub table Speed | label: Str | hours_a_second: Int {
  slow          | "Slow"     | 2
  steady        | "Steady"   | 6
  fast          | "Fast"     | 24
}

pub table Screen | label: Str {
  team           | "Team forecast"
  trade_off      | "Features or customers"
  history        | "History"
}

// Only the diary is saved, and every tab shows the quarter that it tells of.
live saved = storage.slot("quarter", Diary { seed: first_seed }, on.outside_change: follow_save())

pub var quarter = replay(@saved.value)
pub var is_playing = false
pub var speed = Speed.steady
pub var stops_at_faults = true
pub var screen = Screen.team
pub var shows_help = false
pub var selected = Service.gateway

pub live now = @quarter.now()
pub live has_ended = @quarter.has_ended()

pub fn toggle_playing() { @is_playing = not @is_playing and not @quarter.has_ended() }

pub fn set_speed(chosen: Speed) { @speed = chosen }

pub fn set_stops_at_faults(stops: Bool) { @stops_at_faults = stops }

// The clock stops, so that nothing is missed while the help is read.
pub fn open_help() {
  @is_playing = false
  @shows_help = true
}

pub fn close_help() { @shows_help = false }

pub fn show(chosen: Screen) { @screen = chosen }

pub fn select(service: Service) {
  @selected = service
  @screen = :team
}

// Returns false if the order is refused, or no longer applies.
pub fn give(service: Service, order: Order) -> ignorable Bool {
  if not was_up_to_date() { return false }

  is_done = @quarter.obey(service, order)
  if is_done { save() }
  is_done
}

// Gives this order to every team that can carry it out. Returns false if it no longer applies.
pub fn give_to_all(order: Order) -> Bool {
  if not was_up_to_date() { return false }

  for service in Service.all { give(service, order) }
  true
}

// Passes this many hours, unless a fault stops the clock sooner.
pub fn pass(hours: Int) {
  if not was_up_to_date() { return }

  for _ in 0..hours {
    @quarter.advance()
    if @stops_at_faults and @quarter.bank.newly_paging() is some(service) {
      @is_playing = false
      @selected = service
      Window.scroll_into_view("pager")
      break
    }
  }

  if @quarter.has_ended() {
    @is_playing = false
    @screen = :trade_off
  }

  save()
}

// The same customers and features come again, so that other choices can be tried on them.
pub fn play_again() { start_over(@quarter.diary.seed) }

pub fn start_new_quarter() { start_over(Random.below(1_000_000_000)) }

action start_over(seed: Int) {
  skip if running

  @is_playing = false
  if not was_up_to_date() { return }

  has_begun = @quarter.now() > calendar.quarter_start or not @quarter.diary.orders.is_empty()
  if has_begun and not @quarter.has_ended() {
    detail = "The quarter that you're playing will be lost."
    if not await dialog.confirm(
      "Start over?",
      detail: detail,
      accept: "Discard this quarter",
      is_destructive: true,
    ) {
      return
    }

    if not was_up_to_date() { return }
  }

  @quarter = Quarter(seed)
  @screen = :team
  save()
}

fn save() { @saved.set(@quarter.diary) }

// Another tab has moved, so the clock is that tab's now. If the save has been erased or damaged,
// this tab keeps its quarter, and saves it at its next move.
fn follow_save() {
  diary = @saved.found else return
  @is_playing = false
  catch_up(edit @quarter, diary)
}

// A tab that was asleep may have missed a save. It catches up here, and drops the move, which was
// chosen from a screen that was out of date.
fn was_up_to_date() -> Bool {
  shown = copy @quarter.diary
  @saved.read_again()
  if @quarter.diary == shown { return true }

  toasts.show("The quarter has moved on in another tab. Have a look, and try again.")
  false
}

// This runs once, as the page opens. The notice stays until it's dismissed.
task report_unreadable_save {
  if @saved.is_unreadable {
    toasts.show(
      "Your saved quarter couldn't be read, so the first quarter has begun in its place.",
      kind: :warning,
      duration: 0s,
    )
  }
}

task run_clock {
  run while @is_playing

  var last_frame = await Window.next_frame(), hours_due = 0.0
  loop {
    frame = await Window.next_frame()

    // A hidden tab gets no frames, so a long gap counts as a short one.
    hours_due += min(frame - last_frame, 250.0) / 1000.0 * F64(@speed.hours_a_second)
    last_frame = frame
    hours = hours_due.floor().to_int_clamped(0, 24)
    hours_due -= F64(hours)
    if hours > 0 { pass(hours) }
  }
}
