// No amount is split or cut off.
import json
import test_tabs { BrowserTab, css }
import ../rules/client { Client }
import ../rules/deal { Deal, Hourly, Milestone, Retainer }
import ../rules/fixtures { april, hourly, month_of }
import ../rules/month { Month }
import ../rules/sample { sample_month }
import ../rules/units { Price, max_price }
import ./steps { open_month, save_month }

with test_tabs

fn repriced(deal: Deal, price: Price) -> Deal {
  match deal {
    :hourly(it) => :hourly(Hourly { ..it, rate: price })
    :milestones(all) => :milestones(all.map(it => Milestone { ..it, fee: price }))
    :retainer(it) => :retainer(Retainer { ..it, fee: price, extra_rate: price })
  }
}

// The sample with every fee and rate at `price`, and a client who takes most of the longest month.
fn month_at(price: Price) -> Month {
  busy = Client { ..hourly(0, 700, hours: 570), name: "Long".repeat(20), days_late: 365 }
  clients = sample_month(april).clients + [busy]
  month_of(744, clients.map(it => Client { ..it, deal: repriced(it.deal, price) }))
}

fn expect_whole_amounts(tab: BrowserTab) {
  amounts = tab.texts(css("data"))

  // An amount that isn't drawn by Amount couldn't be measured.
  expect tab.texts(css("main"))[0].bytes.count(it => it == '$') == amounts.size

  // On one line, a character is about half as wide as the text is tall. A second line halves that.
  for at, box in tab.bounding_boxes(css("data")) {
    shape = box.width / F64(amounts[at].char_count()) / box.height
    expect (amounts[at], 0.3 < shape < 0.7) == (amounts[at], true)
  }

  // A slider's thumb and a timeline's last dot are meant to stick out.
  expect not tab.overflows_horizontally(css(":has(data):not(.slider, .payments, .payment)"))
}

test "no amount is split or cut off, whatever its size and the window's" {
  set_time_limit(120s)
  (month, currency) = each(
    (sample_month(april), "usd"),
    (month_at(62_55), "usd"),
    (month_at(12_345_50), "cad"),
    (month_at(max_price - 1), "cad"),
  )
  tab = open_month(month)
  tab.store(:local, "preferences", json.fill(`{"currency":?}`, currency))
  save_month(tab)
  for screen in ["Plan", "Stress test"] {
    tab.click(screen)

    // These include the narrowest window for each layout.
    for width in [320, 390, 690, 705, 769, 961, 1025, 1130, 1280] {
      tab.resize(width, 800)
      expect_whole_amounts(tab)
    }
  }
}

test "nor is one in the list for finishing a month, or among the payments carried over" {
  set_time_limit(120s)
  tab = open_month(each(sample_month(april), month_at(max_price - 1)))
  tab.store(:local, "preferences", `{"currency":"cad"}`)
  for label in ["Finish April", "Finish and open May", "Finish May"] {
    tab.click(label)
    for width in [320, 390, 705, 1025, 1280] {
      tab.resize(width, 800)
      expect_whole_amounts(tab)
    }
  }
}

test "a slider keeps its length while its client's pay grows" {
  tab = open_month(month_at(12_345_50))
  tab.resize(1280, 800)
  width = tab.bounding_box("Hours for Otto Cycles").width
  for hours in [0, 2, 26, 27] {
    tab.type("Hours for Otto Cycles", "{hours}")
    expect tab.bounding_box("Hours for Otto Cycles").width == width
  }
}
