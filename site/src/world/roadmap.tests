test "no two of a team's features share a title" (service: Service) {
  expect Set.of(List.filled_by(80, number => feature(1, service, number).title)).size == 80
}

test "riskier features are faulty more often" {
  features = List.filled_by(3000, number => feature(1, :cards, number))
  faulty = Risk.all.map(risk => features.count(it => it.risk == risk and it.flaw is not none))
  expect 0 < faulty[0] < faulty[1] < faulty[2] < 400
}
