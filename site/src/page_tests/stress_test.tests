// What losing a client costs.
import test_tabs { css }
import ../rules/client { Client }
import ../rules/fixtures { hourly, month_of, project }
import ./reading { client_hours, measure, read }
import ./steps { open_month, open_sample, save_month }

with test_tabs

test "the biggest client is removed, and their hours refilled" {
  tab = open_sample()
  tab.click("Stress test")
  expect read(tab, ".outcome h2") == ["Losing Harbor Bank would cost $1,495"]
  expect read(tab, ".outcome dt") == ["The month pays", "Lost", "Won back", "You'd earn"]
  expect read(tab, ".outcome .value") == ["$10,835", "−$4,800", "+$3,305", "$9,340"]
  expect read(tab, ".outcome dd.muted")
    == ["for 156 h", "44% of the month", "in 40 h of their 48 h", "for 148 h"]
  expect read(tab, ".refill li") == [
    "Juniper Coffee +18 h, +$1,800", "Paper Moon +15 h, +$900", "Northlight Labs +4 h, +$440",
    "Otto Cycles +3 h, +$165", "No paid work fits the other 8 h",
  ]
  expect read(tab, "[aria-label='Hours after refilling'] b") == ["45", "27", "20", "29", "27", "12"]
}

test "each client has two labeled costs, in the plan and in a saved month, on a phone too" {
  tab = open_sample()
  tab.resize(each(1280, 360), 740)
  if each("plan", "saved month") == "plan" {
    tab.click("Stress test")
  } else {
    save_month(tab)
    for label in ["Plan", "Clear all", "Stress test"] { tab.click(label) }
  }

  expect read(tab, ".risk > :first-child") == [
    "Harbor Bank", "Northlight Labs", "Juniper Coffee", "Otto Cycles", "Fern & Field", "Paper Moon",
  ]
  expect read(tab, ".risk .as-planned b")
    == ["costs $1,495", "gains $700", "gains $600", "gains $1,165", "gains $1,230", "gains $1,070"]
  expect read(tab, ".risk .at-best b")
    == ["costs $3,200", "costs $420", "costs $940", "gains $130", "costs $180", "costs $140"]
  expect read(tab, ".risk.tint-rose small") == ["As planned", "At your best"]
  expect read(tab, ".outcome h2 + * .cost")
    == ["As planned costs $1,495", "At your best costs $3,200"]
  tab.click(css(".risk.tint-gold"))
  expect read(tab, ".outcome h2 + * .cost")
    == ["As planned gains $1,165", "At your best gains $130"]
  expect read(tab, ".difference")[0].starts_with("The cost as planned refills only their hours")
}

test "only the cost at her best uses hours that were free" {
  ash = Client { ..hourly(100, 10, hours: 10), name: "Ash" }
  tab = open_month(month_of(20, [ash, Client { ..project([(15, 900)]), name: "Birch" }]))
  tab.click("Stress test")
  expect read(tab, ".outcome h2, .outcome .at-best b")
    == ["Losing Ash would cost $1,000", "costs $500"]
}

test "of two who pay the same, both screens pick the costlier, whichever is listed first" {
  bell = Client { ..hourly(50, 20, hours: 20), name: "Bell" }
  ash = Client { ..hourly(100, 20, hours: 10), name: "Ash" }
  tab = open_month(month_of(30, each([bell, ash], [ash, bell])))
  expect read(tab, ".figure:last-child dd") == ["$1,000", "Ash, after refilling the time"]
  tab.click("Stress test")
  expect read(tab, ".verdict, .outcome h2")
    == ["Losing Ash would cost $1,000", "Losing Ash would cost $1,000"]
}

test "any client can be tried, and the plan is left alone" {
  tab = open_sample()
  tab.click("Use the best month")
  tab.click("Stress test")

  // What's left on offer is 12 hours at $55, Interior's 15 for $900 and Signage's 12 for $600.
  expect read(tab, ".risk .as-planned b")
    == ["costs $3,200", "costs $940", "costs $420", "costs $180", "costs $140", "gains $130"]
  expect read(tab, ".risk .at-best b") == read(tab, ".risk .as-planned b")
  tab.click(css(".risk.tint-gold"))
  expect read(tab, ".outcome h2") == ["Other work would beat Otto Cycles by $130"]
  tab.click("Plan")
  expect client_hours(tab) == "56 33 27 15 14 15"
}

test "a client's bar splits their pay into what's gone and what's won back" {
  tab = open_sample()
  tab.click("Stress test")

  // These are in hundreds of dollars.
  expect measure(tab, ".tint-blue .risk-bar", ".solid", 48.0) == 15.0
  expect measure(tab, ".tint-blue .risk-bar", ".pale", 48.0) == 33.0
}

test "a client whom other work can replace costs nothing, and the plan shows no gain" {
  (bells_rate, verdict, as_planned) = each(
    (50, "Losing Ash would cost nothing", "As planned costs $0"),
    (60, "Other work would beat Ash by $100", "As planned gains $100"),
  )
  ash = Client { ..hourly(50, 10, hours: 10), name: "Ash" }
  tab = open_month(month_of(10, [ash, Client { ..hourly(bells_rate, 10), name: "Bell" }]))
  expect read(tab, ".figure:last-child :is(dt, .value)") == ["Cost of losing your biggest", "$0"]
  tab.click("Stress test")
  expect read(tab, ".outcome :is(h2, .cost)") == [verdict, as_planned, "At your best costs $0"]
}
