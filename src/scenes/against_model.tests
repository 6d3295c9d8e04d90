// Scenes that send random changes of every kind, and compare each answer with helpers/model.tests.
import server/scenarios
import ./helpers/model { Model }
import ./helpers/service { with_service }

with scenarios

test "the service agrees with a plain model of the rules" {
  set_time_limit(5m)
  seed = each(0..12)
  with_service(() => {
    var model = Model.new(seed)
    for _ in 0..8 {
      for _ in 0..12 { model.take_turn() }
      model.expect_same_answers()
    }
  })
}

test "the service agrees with the model while work orders come and go" {
  set_time_limit(5m)
  seed = each(0..12)
  with_service(() => {
    var model = Model.new(seed)
    for _ in 0..25 {
      for _ in 0..8 { model.take_turn_with_orders() }
      model.expect_same_order()
      model.expect_same_answers()
    }
  })
}

test "the service agrees with the model while strips are corrected, with work orders or without" {
  set_time_limit(5m)
  (seed, has_orders) = (each(0..6), each(true, false))
  with_service(() => {
    var model = Model.new(seed)
    for _ in 0..20 {
      for _ in 0..4 {
        for _ in 0..2 {
          if has_orders { model.take_turn_with_orders() } else { model.take_turn() }
        }

        model.correct_strip()
      }

      model.expect_same_strips()
      model.expect_same_order()
      model.expect_same_answers()
    }
  })
}
