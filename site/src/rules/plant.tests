test "a watered seedling is ripe in three months, and then waits" {
  var plant = Plant { variety: 0, stage: :seedling }
  for stage in [Stage.young, :flowering, :ripe, :ripe] {
    plant = plant.a_month_later(:rain, :rain, false)
    expect plant.stage == stage
  }
}

test "each stage is a month nearer to fruit than the one before" (stage: Stage) {
  expect stage_after(stage).months_to_fruit == max(0, stage.months_to_fruit - 1)
}

test "a full bed lasts two fair months, or one hot one" {
  plant = Plant { variety: 0, stage: :seedling, water: 2 }
  expect plant.a_month_later(:fair, :fair, false).water == 1
  parched = plant.a_month_later(:hot, :fair, false)
  expect parched.is_thirsty() and parched.stage == :young
  soaked = parched.a_month_later(:fair, :rain, false)
  expect soaked.water == 2 and soaked.stage == :young
}

test "blight shrinks the bunch each month, down to one hand" {
  var plant = Plant { variety: 0, stage: :ripe }
  for hands in [6, 4, 2, 1, 1] {
    expect plant.hands() == hands and plant.side_shoot().hands() == hands
    plant = plant.a_month_later(:fair, :fair, true)
  }
}
