// Months that earlier versions of the page stored. Their text is just as those wrote it.
import test_tabs { BrowserTab }
import ./reading { alerts, client_hours, month_pay, payments_of, read }
import ./steps { open_sample }

with test_tabs

// It's both the plan and the only saved month.
fn open_as_stored(month: Str) -> BrowserTab {
  tab = open_sample()
  tab.store(:local, "plan", month)
  tab.store(
    :local,
    "saved-months",
    `{"months":[{"name":"Old","month":` + month + `}],"damaged":[]}`,
  )
  tab.reload()
  tab
}

test "a plan and a saved month from before anything was carried open as they were" {
  month = """
    \{"period":"2027-03","capacity":160,"clients":[
    \{"name":"Harbor Bank","color":"blue",
    "deal":\{"retainer":\{"fee":480000,"included":40,"extra_rate":7000,"extra_offered":8\}\},
    "meetings":8,"promised":0,"terms":30,"days_late":10,"hours":56\},
    \{"name":"Paper Moon","color":"rose",
    "deal":\{"milestones":[\{"name":"Cover","hours":10,"fee":85000\}]\},
    "meetings":4,"promised":10,"terms":30,"days_late":15,"hours":14\}]\}
    """
  tab = open_as_stored(month)
  expect client_hours(tab) == "56 14" and month_pay(tab) == "$6,210"
  expect read(tab, ".carried, .payment .when") == ["Apr 10", "May 10", "May 15"]
  tab.click("Stress test")
  expect read(tab, ".saved .pay") == ["$6,210"] and alerts(tab).is_empty()
}

test "a plan and a saved month from before there were blocks open as they were" {
  month = """
    \{"period":"2027-04","capacity":160,"clients":[
    \{"name":"Harbor Bank","color":"blue","deal":\{"retainer":
    \{"fee":480000,"included":40,"extra_rate":7000,"extra_offered":8,"carried":2\}\},
    "meetings":8,"promised":0,"terms":30,"days_late":10,"hours":51\},
    \{"name":"Otto Cycles","color":"gold","deal":\{"hourly":\{"rate":5500,"offered":26\}\},
    "meetings":1,"promised":6,"terms":14,"days_late":3,"hours":8\}],
    "awaited":[\{"client":"Otto Cycles","color":"gold","charge":\{"hours":23\},"amount":126500,
    "sent":"2027-03-31","due":"2027-04-14","expected":"2027-04-17"\}]\}
    """
  tab = open_as_stored(month)
  expect month_pay(tab) == "$5,255" and read(tab, ".blocks, .alert").is_empty()
  expect payments_of(tab, "gold")
    == ["Apr 17", "Otto Cycles 23 h", "$1,265", "May 17", "Otto Cycles 7 h", "$385"]
  tab.click("Stress test")
  expect read(tab, ".saved .pay") == ["$5,255"]
}
