// Everything about an hour that no team can affect: how many customers come, and each service's
// luck. It depends only on the seed and the hour, so banks with other targets get the same.
import random
import ../rules/crossing { Health, million }
import ../rules/services { Journey, Service }
import ./calendar

// How busy each hour of the day is, as a percentage of the busiest.
const daily_rhythm = [
  9, 5, 3, 2, 3, 7, 22, 52, 80, 92, 90, 93, 100, 96, 86, 84, 90, 98, 94, 80, 66, 52, 36, 19,
]

table busiest_hour(journey: Journey, is_weekend: Bool) -> Int {
  :sign_in      | false => 4200
  :sign_in      | true  => 2900
  :payment      | false => 2600
  :payment      | true  => 1300
  :card_request | false => 1500
  :card_request | true  => 1900
}

// `strain` scales a service's failure rate, as a percentage.
data Luck { strain: Int, rounding: Int }

pub type Weather { arrivals: List<Size>, luck: List<Luck> }

pub fn Weather.new(seed: Int, hour: Int) -> Weather {
  var dice = random.stream(seed, hour)
  arrivals: List<Size> = Journey.all.map(journey => {
    usual = busiest_hour(journey, calendar.is_weekend(hour)) * daily_rhythm[hour % 24] / 100
    Size(usual * dice.between(90, 110) / 100)
  })

  luck = Service.all.map(_ => Luck { strain: dice.between(70, 130), rounding: dice.below(million) })
  Weather { arrivals, luck }
}

pub fn Weather.arrivals_of(self, journey: Journey) -> Size { @arrivals[Int(journey)] }

// How a service whose failure rate is `per_million` on average behaves in this hour.
pub fn Weather.health_of(self, service: Service, per_million: Int) -> Health {
  luck = @luck[Int(service)]
  Health { failure_rate: min(per_million * luck.strain / 100, million), luck: luck.rounding }
}
