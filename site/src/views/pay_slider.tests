import ../rules/fixtures { hourly, project, retained }

test "hourly pay is flat through the meetings, and then slopes" {
  expect pay_curve(Client { ..hourly(10, 4), meetings: 1 }, 3) == "0,100.0 1,100.0 2,75.0 3,50.0"
}

test "a milestone is a sheer step" {
  expect pay_curve(project([(2, 100), (2, 300)]), 3) == "0,100.0 1,100.0 2,100.0 2,75.0 3,75.0"
}

test "a monthly fee is level until its hours run out" {
  expect pay_curve(retained(70, 2, 10), 3) == "0,30.0 1,30.0 2,30.0 3,20.0"
}
