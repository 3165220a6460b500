import ../rules/account { Account }
import ../rules/allowance { Tally, Target }
import ../rules/crossing { Health, cross }
import ../rules/forecast { Basis }

// Passes some hours in which every service fails this many requests in a million.
fn work_for(edit crew: Crew, edit books: Books, hours: Int, failure_rate: Int = 0) {
  for _ in 0..hours {
    books.record(
      [cross(:sign_in, 1000, List.filled(6, Health { failure_rate }))],
      List.filled(6, false),
    )
    crew.work(edit books)
  }
}

fn new_books() -> Books { Books(List.filled(6, Target.t99_9)) }

fn seed_where(is_first_faulty: Bool) -> Int {
  seeds = List.filled_by(100, seed => Int(seed))
  seeds.first_where(
    seed => (roadmap.feature(seed, :gateway, 0).flaw is not none) == is_first_faulty
  ) else panic("no such seed")
}

test "a built feature waits for its team's next weekday slot" {
  var crew = Crew(seed_where(false), :gateway), books = new_books()
  work_for(edit crew, edit books, 57)
  expect crew.waiting.map(it => it.title) == ["Faster app start"]
  work_for(edit crew, edit books, 1)
  expect crew.waiting.is_empty() and books.team(:gateway).count_of(:feature) == 1

  // The second is built at noon on Friday, just too late, so it waits for Monday.
  work_for(edit crew, edit books, 130)
  expect books.team(:gateway).releases.map(it => it.hour) == [58, 178]
}

test "a frozen team holds its features and hardens its service" {
  var crew = Crew(1, :gateway), books = new_books()
  work_for(edit crew, edit books, 500, failure_rate: 5000)
  expect crew.waiting.size == most_waiting and not crew.release_feature(edit books)
  expect books.team(:gateway).releases.map(it => it.kind) == List.filled(6, :hardening)
  expect crew.failure_rate() == 67
}

test "a faulty feature fails requests until its fix is released, even in a freeze" {
  var crew = Crew(seed_where(true), :gateway), books = new_books()
  flaw = crew.unbuilt_feature(0).flaw else panic("it's faulty")
  work_for(edit crew, edit books, 58)
  work_for(edit crew, edit books, flaw.hours_to_fix - 1, failure_rate: 500_000)
  expect crew.failure_rate() > flaw.per_million and books.team(:gateway).is_frozen()

  work_for(edit crew, edit books, 1)
  expect crew.failure_rate() < 400
  expect books.team(:gateway).releases.map(it => it.kind) == [:feature, :fix]
}

test "a rollback ends a faulty feature at once, but not an outage" {
  var crew = Crew(seed_where(true), :gateway), books = new_books()
  work_for(edit crew, edit books, 59)
  expect crew.start_outage(59) and not crew.start_outage(59)
  expect crew.roll_back(edit books) and not crew.roll_back(edit books)
  expect crew.faults.map(it => it.per_million) == [outage_rate]
  expect books.team(:gateway).count_of(:rollback) == 1
}

test "a rollback takes the fault that's known, and not one that was released this hour" {
  var crew = Crew(seed_where(true), :gateway), books = new_books()
  work_for(edit crew, edit books, 59)
  crew.waiting.push(Feature { ..roadmap.feature(seed_where(true), :gateway, 0), title: "Newer" })
  expect crew.release_feature(edit books) and crew.roll_back(edit books)
  expect crew.faults.map(it => it.feature?.title else "") == ["Newer"]
  expect not crew.roll_back(edit books)
}

// With this seed, the first feature adds 29 failures per million of wear, and 46,862 for 8 hours.
// The second adds 14, and 14,262 for 9 hours.
const twice_faulty = 218

test "faults that overlap add up, and each ends under its own name, even in a freeze" {
  var crew = Crew(twice_faulty, :gateway), books = new_books()
  work_for(edit crew, edit books, 500, failure_rate: 5000)
  expect books.set_target(:gateway, :t99_5)
  expect crew.release_feature(edit books) and crew.release_feature(edit books)
  expect crew.start_outage(500)
  expect crew.failure_rate() == 67 + 29 + 14 + 46_862 + 14_262 + 150_000

  work_for(edit crew, edit books, 1, failure_rate: 200_000)
  held = copy crew.waiting
  expect books.team(:gateway).is_frozen() and held.size == 1 and crew.roll_back(edit books)
  expect crew.waiting == held and crew.failure_rate() == 67 + 29 + 46_862 + 150_000

  work_for(edit crew, edit books, 9, failure_rate: 200_000)
  expect books.team(:gateway).releases[8..] == [
    Release { hour: 501, kind: :rollback, title: "Partner API", target: :t99_5 },
    Release { hour: 504, kind: :fix, title: "Outage", target: :t99_5 },
    Release { hour: 508, kind: :fix, title: "Faster app start", target: :t99_5 },
  ]

  // The fix has left the first feature's wear.
  expect crew.failure_rate() == 67 + 29
}

test "a rollback never takes the everyday rate below its floor" {
  var crew = Crew(twice_faulty, :gateway), books = new_books()
  work_for(edit crew, edit books, 59)

  // A later feature that tidies up could have left the rate here, with 29 of wear to take off.
  crew.everyday_rate = 50
  expect crew.roll_back(edit books) and crew.failure_rate() == 40
}

test "the forecast's fixes and hardening come in the hours that a frozen crew releases them" (
  frozen_for: u8,
  outage_for: u8,
) {
  var crew = Crew(1, :gateway), books = new_books()
  work_for(edit crew, edit books, 1 + frozen_for, failure_rate: 5000)
  expect crew.start_outage(books.now()) and crew.plans(books.now()).faults.is_empty()
  work_for(edit crew, edit books, 1 + outage_for % 5, failure_rate: 5000)

  // This account stays frozen too, and is so busy that no failure is lost to rounding.
  var busy = Account()
  for _ in 0..720 { busy.record(Tally { requests: 1_000_000, failures: 5000 }) }
  usual = Tally { requests: 1000, failures: 1 }
  basis = Basis { account: busy, target: :t99_99, usual, plans: crew.plans(books.now()) }
  hours = basis.expected_hours()
  for ahead in 1..200 {
    before = crew.failure_rate()
    work_for(edit crew, edit books, 1, failure_rate: 5000)
    expect (hours[ahead].failures < hours[ahead - 1].failures) == (crew.failure_rate() < before)
  }
}

// Passes an hour in which the gateway fails this many of 250,000 requests. The crew gets nowhere
// with its features, since the forecast supposes none.
fn fail_for_an_hour(edit crew: Crew, edit books: Books, failures: Int) {
  health = List.filled(6, Health { failure_rate: failures * 4 })
  books.record([cross(:sign_in, 250_000, health)], List.filled(6, not crew.faults.is_empty()))
  crew.feature_hours = 0
  crew.work(edit books)
}

test "a crew that meets its forecast's failures repairs in just the hours supposed, in any freeze" (
  last_week: u8,
  bad_hour: u8,
  how_bad: u8,
  outage_ago: u8,
) {
  set_time_limit(120s)

  // The allowance is 180,000. A bad hour ages out while last week's rate may still be too high, so
  // the team can be free or frozen now, and can freeze again after a thaw.
  var crew = Crew(1, :gateway), books = new_books()
  for hour in 0..720 {
    if hour == 719 - Int(outage_ago) % 16 { expect crew.start_outage(hour) }
    everyday = if hour < 552 { 125 } else { 200 + 2 * Int(last_week) }
    extra = if hour == bad_hour { 250 * Int(how_bad) } else { 0 }
    fail_for_an_hour(edit crew, edit books, everyday + extra)
  }

  team = copy books.team(:gateway)
  months = Basis(team, crew.plans(720)).forecast().months
  failures = List.filled_by(
    720,
    ahead => months[ahead + 1].failures
      + team.account.hours[ahead].failures
      - months[ahead].failures,
  )

  for ahead in 1..720 {
    releases = books.team(:gateway).releases.size
    fail_for_an_hour(edit crew, edit books, failures[ahead - 1])

    // Rounding moves an hour's failures by 1 at most, and any repair by more.
    expect (failures[ahead] < failures[ahead - 1] - 1)
      == (books.team(:gateway).releases.size > releases)
  }
}

test "an undo returns just the wear that came off, even at the floor, however often it's done" {
  var crew = Crew(twice_faulty, :gateway), books = new_books()
  work_for(edit crew, edit books, 59)
  crew.everyday_rate = each(40, 50, 69, 289)
  before = copy crew
  for _ in 0..3 {
    expect crew.roll_back(edit books) and crew.undo_rollback(edit books)
    expect crew == Crew { ..before, offer_ends: crew.offer_ends }
      and not crew.undo_rollback(edit books)
  }
}

// Both of the first two features went out at hour 500. The second is rolled back an hour later, and
// the first two hours after that.
fn with_two_rollbacks() -> (Crew, Books) {
  var crew = Crew(twice_faulty, :gateway), books = new_books()
  work_for(edit crew, edit books, 500, failure_rate: 5000)
  expect books.set_target(:gateway, :t99_5)
  expect crew.release_feature(edit books) and crew.release_feature(edit books)
  for hours in [1, 2] {
    work_for(edit crew, edit books, hours)
    expect crew.roll_back(edit books)
  }

  (crew, books)
}

test "undos go back through the rollbacks, and each fault returns as the newest, with its own fix" {
  var (crew, books) = with_two_rollbacks()
  work_for(edit crew, edit books, 2)
  queue = copy crew.waiting
  expect crew.start_outage(505)
  expect crew.undo_rollback(edit books) and crew.undo_rollback(edit books)
  expect crew.waiting == queue and not crew.undo_rollback(edit books)
  expect crew.faults.map(it => (it.feature?.title else "Outage", it.per_million, it.fixed_at))
    == [("Outage", 150_000, 509), ("Faster app start", 46_862, 510), ("Partner API", 14_262, 513)]
  expect crew.failure_rate() == 67 + 29 + 14 + 46_862 + 14_262 + 150_000
}

test "an earlier rollback's offer runs out at its own time" {
  var (crew, books) = with_two_rollbacks()
  work_for(edit crew, edit books, 21)
  expect crew.undo_rollback(edit books)
  expect crew.next_to_undo(books.now())?.feature.title == "Partner API"

  work_for(edit crew, edit books, 1)
  before = (copy crew, copy books)
  expect not crew.undo_rollback(edit books) and (crew, books) == before
}

type Move = roll_back | undo | wait_an_hour | wait_eleven

test "however features are rolled back and put back, each is on offer for just its first 24 hours" (
  moves: [Move; 24],
) {
  var (crew, books) = with_two_rollbacks()
  var withdrawn: List<(Text, Int)> = [("Partner API", 525), ("Faster app start", 527)]
  var offers = Map.of(withdrawn, it => it)
  for move in moves {
    offered = withdrawn.find_last_where(it => books.now() < it.1)
    expect crew.next_to_undo(books.now()).map(it => (it.feature.title, it.runs_out))
      == offered.map(place => withdrawn[place])

    match move {
      :roll_back => if copy crew.faults.last_where(it => it.began < books.now())?.feature?.title
          is some(title) {
        expect crew.roll_back(edit books)
        withdrawn.push((title, offers.get_or_insert(title, books.now() + 24)))
      }
      :undo => {
        expect crew.undo_rollback(edit books) == (offered is not none)
        if offered is some(place) {
          expect crew.faults.last()?.feature?.title == withdrawn.remove(place).0
        }
      }
      :wait_an_hour => work_for(edit crew, edit books, 1)
      :wait_eleven => work_for(edit crew, edit books, 11)
    }
  }
}

test "a frozen team's undo is refused and changes nothing, and goes through after a thaw" {
  var (crew, books) = with_two_rollbacks()

  // This brings the month to 2,521 failures, where 2,520 are allowed.
  work_for(edit crew, edit books, 1, failure_rate: 21_000)
  before = (copy crew, copy books)
  expect books.team(:gateway).is_frozen()
  expect not crew.undo_rollback(edit books) and (crew, books) == before

  work_for(edit crew, edit books, 1)
  expect not books.team(:gateway).is_frozen() and crew.undo_rollback(edit books)
}
