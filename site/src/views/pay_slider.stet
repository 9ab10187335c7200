// A client's slider. Above the track is the shape of their pay, which is flat through meetings,
// steps up at each milestone or block, and slopes wherever single hours are billed.
import icons { Icon }
import ../rules/client { Client }
import ../rules/units { Cents, Hours }
import ./amount { Amount }
import ./drag { DragInput }
import ../words { hours, money, percent_of }

// `at` is the client's position in the plan, and `reach` is as far as the free hours would go.
pub view PaySlider(at: Size, client: Client, reach: Hours) {
  live most = client.most_hours()

  fn percent(count: Int) -> F64 { percent_of(min(count, @most), @most) }

  <div class="slider">
    <svg viewBox="0 0 {max(@most, 1)} 100" preserveAspectRatio="none" aria-hidden="true">
      <polygon class="possible" points="0,100 {pay_curve(client, @most)} {@most},100"/>
      <polyline class="possible" points={pay_curve(client, @most)}/>
      <polygon class="earned" points="0,100 {pay_curve(client, client.hours)} {client.hours},100"/>
      <polyline class="earned" points={pay_curve(client, client.hours)}/>
    </svg>
    <div class="track">
      <span class="hatched" style.width="{percent(client.meeting_hours())}%"></span>
      <span class="solid" style.width="{percent(client.paid_hours())}%"></span>
      <span class="pale" style.width="{percent(client.unpaid_work())}%"></span>
      <span class="in-reach" style.width="{percent(reach - client.hours)}%"></span>
    </div>
    if client.promised_hours() > 0 {
      <span class="promise" style.left="{percent(client.promised_hours())}%">
        <Icon name={icons.lock}/>
      </span>
    }
    <DragInput at={at} client={client}/>
    <ol class="stretches">
      for index, stretch in stretches(client) key index {
        <StretchLabel stretch={stretch} width={percent(stretch.hours)}/>
      }
    </ol>
  </div>
}

// `before` and `after` are its label's words on either side of the price.
data Stretch { before: Text = "", price: Cents? = none, after: Text = "", hours: Int }

view StretchLabel(stretch: Stretch, width: F64) {
  live ending = stretch.price.map(it => money(it) + stretch.after) else ""

  <li
    style.width="{width}%"
    style.--ending-width="{@ending.char_count()}ch"
    data-tip="{stretch.before}{@ending}, {hours(stretch.hours)}"
  >
    <span>
      <small class="words">{stretch.before}</small>
      if stretch.price is some(cents) { <small><Amount cents={cents}/>{stretch.after}</small> }
    </span>
  </li>
}

fn stretches(client: Client) -> List<Stretch> {
  work: List<Stretch> = match client.deal {
    :hourly(hourly) => [Stretch { price: hourly.rate, after: " an hour", hours: hourly.offered }]
    :milestones(all) =>
      all.map(it => Stretch { before: "{it.name} ", price: it.fee, hours: it.hours_left() })
    :retainer(retainer) => {
      extra = if retainer.extra_rate == 0 {
        Stretch { before: "Unpaid extras", hours: retainer.extra_offered }
      } else {
        Stretch { price: retainer.extra_rate, after: "/h", hours: retainer.extra_offered }
      }

      [
        Stretch { before: "Carried over", hours: retainer.carried },
        Stretch {
          before: "Included in the ",
          price: retainer.fee,
          after: " fee",
          hours: retainer.included,
        },
        extra,
      ]
    }
  }

  ([Stretch { before: "Meetings", hours: client.meetings }] + work).filter(it => it.hours > 0)
}

// The pay at each hour up to `end`, as points. Nothing is at 100, and the client's most is at 0.
fn pay_curve(client: Client, end: Hours) -> Text {
  top = max(client.pay_for(client.most_hours()), 1)
  has_steps = client.deal is :milestones(_) or client.deal.block() > 1
  var points = List<Text>(), last_y = 100.0
  for x in 0..=end {
    y = 100.0 - 100.0 * F64(client.pay_for(x)) / F64(top)
    if has_steps and x > 0 and y != last_y { points.push("{x},{last_y.to_fixed(1)}") }
    points.push("{x},{y.to_fixed(1)}")
    last_y = y
  }

  points.join(" ")
}
