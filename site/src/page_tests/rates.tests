// The table of what an hour really earns, and the settings behind its figures.
import test_tabs { BrowserTab, css }
import ../rules/client { Client }
import ../rules/fixtures { hourly, month_of, project, retained }
import ./reading { month_pay, read }
import ./steps { edit_client, enter, open_month, open_sample }

with test_tabs

test "clients are ranked by their true rate, beside what wears it down" {
  tab = open_sample()
  expect read(tab, ".rates tbody tr > :first-child") == [
    "Harbor Bank", "Northlight Labs", "Paper Moon", "Fern & Field", "Otto Cycles", "Juniper Coffee",
  ]
  expect read(tab, ".rates tbody tr:nth-child(2) > *")[1..6]
    == ["$110", "9 h", "0 h", "$17.72", "$66.19"]
  expect read(tab, ".rates tbody tr:nth-child(6) > *")[1..6]
    == ["$92.86", "3 h", "10 h", "$0", "$48.15"]
}

test "the bars share a scale, whose end is Harbor's $120" {
  tab = open_sample()
  expect tab.attribute(css(".rate-bar.tint-green .pale"), "style") == "width: 75%;"
  expect tab.attribute(css(".rate-bar.tint-green .solid"), "style") == "width: 45%;"
}

fn choose_currency(tab: BrowserTab, name: Str) {
  for label in ["More", "Currency", name] { tab.click(label) }
}

test "the cost of late money and the currency are hers to choose, and are kept" {
  tab = open_sample()
  enter(tab, "Yearly cost of late money", "0")
  choose_currency(tab, "Euros")
  tab.reload()
  expect month_pay(tab) == "€10,835" and read(tab, ".figure .value")[1] == "€69.46"
}

test "a currency changes the symbol on both screens, and converts nothing" {
  tab = open_sample()
  for (name, pay) in [
    ("British pounds", "£10,835"), ("Australian dollars", "A$10,835"), ("Indian rupees", "₹10,835"),
  ] {
    choose_currency(tab, name)
    expect month_pay(tab) == pay
  }

  tab.click("Stress test")
  expect read(tab, ".outcome h2") == ["Losing Harbor Bank would cost ₹1,495"]
}

test "a cost of late money that's refused is met with what's allowed" {
  tab = open_sample()
  enter(tab, "Yearly cost of late money", "7.5")
  expect tab.is_visible("Use a whole number from 0 to 100.")
  expect read(tab, ".figure .value")[1] == "$69.21"
}

test "work on a milestone with no fee is shown as unpaid" {
  tab = open_sample()
  edit_client(tab, "Paper Moon", [("Fee for milestone 1", "0")])
  expect read(tab, ".hours-legend li")
    == ["103 h paid", "28 h meetings", "25 h unpaid work", "4 h free"]
}

// The first pays $10 an hour, and the rest $100.
fn many_clients(count: Int, hours: Int) -> List<Client> {
  List.filled_by(count, at => Client {
    ..hourly(if at == 0 { 10 } else { 100 }, hours, hours: hours),
    name: "Client {at}",
  })
}

test "the worst payer of 26 is listed last" {
  set_time_limit(120s)
  tab = open_month(month_of(160, many_clients(26, 4)))
  expect read(tab, ".rates tbody b") == List<Text>.filled(25, "$100") + ["$10"]
  expect read(tab, ".rates .name").last() == "Client 0"
}

test "every client has one row at once, however many there are and however they're sorted" {
  set_time_limit(240s)
  clients = each(many_clients(26, 4), many_clients(120, 1))
  names = clients.map(it => it.name).sorted()
  tab = open_month(month_of(160, clients))
  expect read(tab, ".rates .name").sorted() == names
  for column in 1..=6 {
    for order in ["ascending", "descending"] {
      header = ".rates th:nth-child({column})"
      tab.click(css("{header} button"))
      expect tab.attribute(css(header), "aria-sort") == order
      expect read(tab, ".rates .name").sorted() == names
    }
  }
}

test "a client who's added to a long table gets a row too" {
  set_time_limit(120s)
  tab = open_month(month_of(160, many_clients(25, 4)))
  tab.click(css(".rates th:first-child button"))
  _ = open_month(month_of(160, many_clients(30, 4)))
  expect tab.count(css(".rates .name")) == 30
}

test "the month's rate accounts for every kind of difference at once" {
  tab = open_month(month_of(20, [
    project([(5, 500)], hours: 4, done: 1),
    retained(1000, 10, 0, hours: 14, carried: 6),
  ]))
  expect read(tab, ".figure:nth-child(2) dd") == [
    "$100",
    "over 15 h, of which 1 was worked earlier and 2 are still owed, leaving out 6 h carried over",
  ]
}
