// Every amount that the page shows is drawn by this, so that none is split or cut off.
import ../rules/units { Cents }
import ../words { money, signed_money }

pub view Amount(cents: Cents?, is_signed: Bool = false) {
  if cents is some(known) {
    <data value="{known}">
      {if is_signed { signed_money(known) } else { money(known) }}
    </data>
  } else {
    "–"
  }
}
