// A month as a strip of hours. Paid work is solid, meetings are hatched and unpaid work is pale.
import ../rules/client { Client }
import ../rules/month { Month }
import ../words { hours }

pub view HoursBar(month: Month, label: Str) {
  <ul class="hours-bar" aria-label={label}>
    for at, client in month.clients key at {
      if client.hours == 0 { continue }
      <li
        class="tint-{client.color.name}"
        style.flex-grow={client.hours}
        tabindex="0"
        data-tip={breakdown(client)}
      >
        <div class="strip">
          <span class="hatched" style.flex-grow={client.meeting_hours()}></span>
          <span class="solid" style.flex-grow={client.paid_hours()}></span>
          <span class="pale" style.flex-grow={client.unpaid_work()}></span>
        </div>
        <p><b>"{client.hours} "</b> <span>{client.name}</span></p>
      </li>
    }
    if month.free_hours() > 0 {
      <li
        style.flex-grow={month.free_hours()}
        tabindex="0"
        data-tip="{hours(month.free_hours())} free"
      >
        <div class="strip free"></div>
        <p><b>"{month.free_hours()} "</b> <span>"free"</span></p>
      </li>
    }
  </ul>
}

pub view HoursLegend(month: Month) {
  <ul class="legend hours-legend">
    <li><i class="solid"></i>"{hours(month.clients.sum(it => it.paid_hours()))} paid"</li>
    <li><i class="hatched"></i>"{hours(month.clients.sum(it => it.meeting_hours()))} meetings"</li>
    <li><i class="pale"></i>"{hours(month.clients.sum(it => it.unpaid_work()))} unpaid work"</li>
    <li><i class="free"></i>"{hours(month.free_hours())} free"</li>
  </ul>
}

fn breakdown(client: Client) -> Text {
  parts = [
    "{hours(client.paid_hours())} paid",
    "{hours(client.meeting_hours())} meetings",
    "{hours(client.unpaid_work())} unpaid work",
  ]
  "{client.name}: {parts.join(", ")}"
}
