// Adds up what the rows take from each seller, in each currency.
import ./currency { Currency }
import ./orders { Order }
import ./reconcile

pub data Account { seller_name: Text, currency: Currency }

// In the currency's smallest unit.
pub data Total { account: Account, pieces: i128 = 0, corrections: i128 = 0 }

// Has a total for each account that has a row, sorted by name and then currency.
pub fn of(orders: [Order]) -> List<Total> { merged(orders.filter_map(total_of)) }

// Returns none if the order has no rows.
fn total_of(order: Order) -> Total? {
  spec all_rows = reconcile.rows(order)
  claim (result is none) == (all_rows.size == 0)
  claim if result is some(total) {
    total.account.seller_name == order.seller_name
      and total.account.currency == order.seller_currency
      and total.pieces + total.corrections == all_rows.sum(row => row.from_seller)
      and total.corrections
        == all_rows.sum(row => if row.kind is :correction { row.from_seller } else { 0 })
  }

  rows = reconcile.rows(order)
  if rows.is_empty() { return none }
  var total = Total {
    account: Account { seller_name: order.seller_name, currency: order.seller_currency },
  }

  for row in rows {
    match row.kind {
      :piece(_) => total.pieces += row.from_seller
      :correction => total.corrections += row.from_seller
    }
  }

  total
}

// Adds together the parts that have the same account, and sorts the sums.
fn merged(parts: [Total]) -> List<Total> {
  claim every total in result { total.adds_up(parts) }

  // Each part's account is there once, and no other is.
  claim every part in parts {
    any total in result { total.account == part.account }
  }

  claim every total in result {
    any part in parts { total.account == part.account }
  }

  claim every later in 0..result.size {
    every earlier in 0..later { result[earlier].account != result[later].account }
  }

  var totals = Map<Account, Total>()
  for at, part in parts {
    invariant every key, total in totals { total.account == key and total.adds_up(parts[..at]) }
    invariant every earlier in parts[..at] { totals.has(earlier.account) }
    invariant every key, _ in totals {
      any earlier in parts[..at] { earlier.account == key }
    }

    edit total = totals.get_or_insert(part.account, Total { account: part.account })
    total.pieces += part.pieces
    total.corrections += part.corrections
  }

  // UTF-8's bytes sort as its code points do.
  totals.values()
    .sorted_by(total => (total.account.seller_name[..], total.account.currency.code[..]))
}

spec fn Total.adds_up(self, parts: [Total]) -> Bool {
  @pieces == parts.sum(part => if part.account == @account { part.pieces } else { 0 })
    and @corrections
      == parts.sum(part => if part.account == @account { part.corrections } else { 0 })
}
