import ./fixtures { hourly, month_of }

test "a slide stops at zero, at the end of the month and at the end of the client's work" {
  var month = month_of(20, [hourly(50, 30, hours: 5), hourly(80, 8, hours: 6)])
  month.slide(0, 99)
  expect month.clients.map(it => it.hours) == [14, 6] and month.free_hours() == 0
  month.slide(0, -1)
  month.slide(1, 99)
  expect month.clients.map(it => it.hours) == [0, 8] and month.pay() == 640_00
}

test "a shortened month gives up a promised hour last, even one that pays least" {
  var month =
    month_of(20, [hourly(10, 30, hours: 8, promised: 6), hourly(90, 30, hours: 12, promised: 2)])
  month.resize(8)
  expect month.clients.map(it => it.hours) == [6, 2]
  month.resize(5)
  expect month.clients.map(it => it.hours) == [3, 2]
}

test "a stored month that's overbooked can't be read" {
  month = month_of(20, [hourly(50, 30, hours: 15)])
  text = json.encode(month)
  expect json.try_decode<Month>(text) == month
  expect json.try_decode<Month>(text.replace(`"capacity":20`, `"capacity":14`)) is none
}

test "a new client's promise is met from free hours only" {
  var month = month_of(20, [hourly(50, 30, hours: 15)])
  month.add(hourly(90, 30, promised: 3))
  month.add(hourly(90, 30, promised: 8))
  expect month.clients.map(it => it.hours) == [15, 3, 2]
}

test "new terms keep the same work, as far as it still fits" {
  var month = month_of(20, [hourly(50, 30, hours: 15)])
  month.revise(0, Client { ..hourly(50, 30), meetings: 2 })
  expect month.clients[0].hours == 17
  month.revise(0, Client { ..hourly(50, 30), meetings: 9 })
  expect month.clients[0].hours == 20
  month.revise(0, hourly(50, 4))
  expect month.clients[0].hours == 4
}

test "a shortened month doesn't cut paid work to keep meetings that lead to none" {
  talker = Client { ..hourly(90, 30, hours: 12, promised: 3), meetings: 9 }
  var month = month_of(20, [talker, hourly(50, 30, hours: 8)])
  month.resize(8)
  expect month.clients.map(it => it.hours) == [0, 8]
}
