import ../rules/fixtures { hourly, in_blocks, project, retained }

test "hourly pay is flat through the meetings, and then slopes" {
  expect pay_curve(Client { ..hourly(10, 4), meetings: 1 }, 3) == "0,100.0 1,100.0 2,75.0 3,50.0"
}

test "a milestone is a sheer step" {
  expect pay_curve(project([(2, 100), (2, 300)]), 3) == "0,100.0 1,100.0 2,100.0 2,75.0 3,75.0"
}

test "a monthly fee is level until its hours run out" {
  expect pay_curve(retained(70, 2, 10), 3) == "0,30.0 1,30.0 2,30.0 3,20.0"
}

test "a block is a sheer step at its first hour" {
  expect pay_curve(in_blocks(2, hourly(10, 3)), 3) == "0,100.0 1,100.0 1,50.0 2,50.0 3,50.0 3,0.0"
  expect pay_curve(in_blocks(2, retained(60, 2, 10)), 4)
    == "0,40.0 1,40.0 2,40.0 3,40.0 3,20.0 4,20.0"
}
