import ./fixtures { hourly, month_of }

test "a slide stops at zero, at the end of the month and at the end of the client's work" {
  var month = month_of(20, [hourly(50, 30, hours: 5), hourly(80, 8, hours: 6)])
  month.slide(0, 99)
  expect month.clients.map(it => it.hours) == [14, 6] and month.free_hours() == 0
  month.slide(0, -1)
  month.slide(1, 99)
  expect month.clients.map(it => it.hours) == [0, 8] and month.pay() == 640_00
}

test "a stored month that's overbooked can't be read" {
  month = month_of(20, [hourly(50, 30, hours: 15)])
  text = json.encode(month)
  expect json.try_decode<Month>(text) == month
  expect json.try_decode<Month>(text.replace(`"capacity":20`, `"capacity":14`)) is none
}
