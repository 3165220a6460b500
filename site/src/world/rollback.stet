// How a crew rolls a faulty feature back, and how it undoes that.
//
// A rollback moves the feature's fault from `Crew.faults` to `Crew.rollbacks`, and an undo moves it
// back. A feature's first rollback also makes an offer to undo it, whose end goes in
// `Crew.offer_ends`. That never changes, however often the feature goes in and out of service.
part of crew

const hours_to_undo = 24

// A feature's fault as it was in the hour that the feature was rolled back. `wear` is what came off
// the everyday rate.
pub type Rollback { pub readonly hour: Int, fault: Fault, wear: Size }
  claim @fault.feature is not none and @fault.began < @hour

fn Rollback.feature(self) -> read Feature {
  @fault.feature else panic("an outage is never rolled back")
}

// A feature that can be put back, and the first hour in which it's too late for that.
pub data Offer { feature: read Feature, runs_out: Int }

// The position of the newest fault that a feature is known to have caused.
pub fn Crew.next_to_roll_back(self, now: Int) -> Size? {
  @faults.find_last_where(fault => fault.feature is not none and fault.is_known(now))
}

// Withdraws the newest feature that's known to be faulty, and takes off its wear. Returns false if
// there's none.
pub fn Crew.roll_back(edit self, edit books: Books) -> Bool {
  claim is_booked(old self, self, old books, books)

  // A freeze never holds up a rollback.
  claim result == (old @faults).any(it => it.feature is not none and it.is_known(books.now()))
  claim if result {
    identical(self, Crew {
      ..old self,
      faults: @faults,
      everyday_rate: @everyday_rate,
      rollbacks: @rollbacks,
      offer_ends: @offer_ends,
    })
      and any place in 0..old @faults.size {
        is_next_to_roll_back(old @faults, place, books.now())
          and @faults == old @faults[..place] + old @faults[place + 1..]
          and old @faults[place].feature is some(withdrawn)
          and @everyday_rate == without_wear(old @everyday_rate, withdrawn)
          and @rollbacks.size == old @rollbacks.size + 1
          and @rollbacks.starts_with(old @rollbacks)
          and @rollbacks.last() is some(kept)
          and (kept.hour, kept.fault) == (books.now(), old @faults[place])
          and kept.wear == old @everyday_rate - @everyday_rate
      }
  } else {
    identical(self, old self) and identical(books, old books)
  }

  // A feature's first rollback starts its 24 hours, and no other feature's. The time that was
  // promised for an undo is just the time that's left.
  claim if result and @rollbacks.last()?.fault.feature is some(withdrawn) {
    first_end = min(books.now() + 24, calendar.quarter_end)
    end = (old @offer_ends).get(withdrawn.number) else first_end
    @offer_ends.get(withdrawn.number) == end
      and every number, _ in @offer_ends {
        number == withdrawn.number or (old @offer_ends).has(number)
      }
      and (old self).time_to_undo(withdrawn, books.now()) == max(end - books.now(), 0)
  }

  // A rollback never makes a service fail more.
  claim @failure_rate() <= (old self).failure_rate()

  position = @next_to_roll_back(books.now()) else return false
  feature = copy @faults[position].feature else return false
  if not books.release(@service, :rollback, feature.title) { return false }

  wear = Size(min(max(feature.wear, 0), @everyday_rate - best_everyday_rate))
  @everyday_rate -= wear
  @offer_ends[feature.number] = @offer_end_if_rolled_back(feature, books.now())
  fault = @faults.remove(position)
  @rollbacks.push(Rollback { hour: books.now(), fault, wear })
  true
}

// The hours that there would be to undo a rollback of this feature, if it were made now.
pub fn Crew.time_to_undo(self, feature: Feature, now: Int) -> Int {
  max(@offer_end_if_rolled_back(feature, now) - now, 0)
}

fn Crew.offer_end_if_rolled_back(self, feature: Feature, now: Int) -> Int {
  @offer_ends.get(feature.number) else min(now + hours_to_undo, calendar.quarter_end)
}

// The offer for the latest rollback that hasn't been undone, and that still has time left.
pub fn Crew.next_to_undo(self, now: Int) -> Offer? {
  claim never panics

  spec latest = @rollbacks.find_last_where(rollback => has_time_left(self, rollback, now))
  claim (result is none) == (latest is none)
  claim if result is some(offer) and latest is some(place) {
    @rollbacks[place].fault.feature == offer.feature
      and end_of_offer(self, @rollbacks[place]) == offer.runs_out
  }

  @offer_for(@rollbacks[try @place_on_offer(now)])
}

fn Crew.place_on_offer(self, now: Int) -> Size? {
  @rollbacks.find_last_where(rollback => now < @offer_for(rollback).runs_out)
}

fn Crew.offer_for(self, rollback: Rollback) -> Offer {
  feature = rollback.feature()
  Offer {
    feature,
    runs_out: @offer_ends.get(feature.number) else panic("a rollback makes an offer"),
  }
}

// Puts back the feature that's on offer, with its wear and its fault. Returns false if there's
// none, or if it's refused.
pub fn Crew.undo_rollback(edit self, edit books: Books) -> Bool {
  claim is_booked(old self, self, old books, books)
  claim result == (not (old books).team(@service).is_frozen() and has_offer(old self, books.now()))
  claim if result {
    is_put_back(old self, self, books.now())
      and books.team(@service).count_of(:rollback) == (old books).team(@service).count_of(:rollback)
  } else {
    identical(self, old self) and identical(books, old books)
  }

  position = @place_on_offer(books.now()) else return false
  if not books.release(@service, :undo, @rollbacks[position].feature().title) { return false }

  rollback = @rollbacks.remove(position)
  @everyday_rate += rollback.wear

  // The fault keeps the hour that it began in, so it's known already, and is never new again.
  fixed_at = rollback.fault.fixed_at + books.now() - rollback.hour
  @faults.push(Fault { ..rollback.fault, fixed_at })
  true
}

// The rest never runs. It's what the claims above mean.

// Whether the fault at `place` is a feature's and has come to light, and no later one is so too.
spec fn is_next_to_roll_back(faults: [Fault], place: Int, now: Int) -> Bool {
  0 <= place < faults.size and every i in place..faults.size {
    (faults[i].feature is not none and faults[i].began < now) == (i == place)
  }
}

// The everyday rate once this feature is withdrawn. Its wear goes, and any gain stays.
spec fn without_wear(rate: Int, feature: Feature) -> Int {
  if feature.wear <= 0 { rate } else if rate - feature.wear < 40 { 40 } else { rate - feature.wear }
}

spec fn end_of_offer(crew: Crew, rollback: Rollback) -> Int? {
  crew.offer_ends.get(try rollback.fault.feature?.number)
}

spec fn has_time_left(crew: Crew, rollback: Rollback, now: Int) -> Bool {
  end_of_offer(crew, rollback) is some(end) and now < end
}

// Whether there's a rollback that hasn't been undone, and whose offer hasn't run out.
pub spec fn has_offer(crew: Crew, now: Int) -> Bool {
  crew.rollbacks.any(rollback => has_time_left(crew, rollback, now))
}

// Whether the latest rollback whose offer hadn't run out has been undone, and nothing else has
// changed. Its wear is back, and its fault is the newest, at the same rate and with as long to go
// as it had.
pub spec fn is_put_back(was: Crew, now: Crew, hour: Int) -> Bool {
  place =
    was.rollbacks.find_last_where(rollback => has_time_left(was, rollback, hour)) else return false
  undone = was.rollbacks[place]
  now.rollbacks == was.rollbacks[..place] + was.rollbacks[place + 1..]
    and now.everyday_rate == was.everyday_rate + undone.wear
    and now.faults.last() is some(fault)
    and now.faults == was.faults + [fault]
    and (fault.feature, fault.per_million, fault.began)
      == (undone.fault.feature, undone.fault.per_million, undone.fault.began)
    and fault.fixed_at - hour == undone.fault.fixed_at - undone.hour
    and identical(now, Crew {
      ..was,
      faults: now.faults,
      everyday_rate: now.everyday_rate,
      rollbacks: now.rollbacks,
    })
}
