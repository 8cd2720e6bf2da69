// Adds up what the rows take from each seller, in each currency.
import ./currency { Currency }
import ./orders { Order }
import ./reconcile

pub data Account { seller: Text, currency: Currency }

// In the currency's smallest unit.
pub data Total { account: Account, pieces: i128 = 0, corrections: i128 = 0 }

// Has a total for each account that has a row, sorted by name and then currency.
pub fn of(orders: [Order]) -> List<Total> {
  var totals = Map<Account, Total>()
  for order in orders {
    rows = reconcile.rows(order)
    if rows.is_empty() { continue }
    account = Account { seller: order.seller_name, currency: order.seller }
    edit total = totals.get_or_insert(account, Total { account })
    for row in rows {
      match row.entry {
        :piece(_) => total.pieces += row.from_seller
        :correction => total.corrections += row.from_seller
      }
    }
  }

  // UTF-8's bytes sort as its code points do.
  totals.values().sorted_by(total => (total.account.seller[..], total.account.currency.code[..]))
}
