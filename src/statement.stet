// What `settle` prints: each piece of an order's refund, and where that leaves the seller.
import printf
import unicode
import ./entitlement { Reversal }
import ./names
import ./orders { Order }
import ./payments { all_explained }

pub fn heading(order: Order) -> Text {
  // Direction marks and line separators could disturb a statement too.
  id = printf.replace_control_chars(names.escaped(order.id))
  rate = order.rate.text().without_trailing_zeros()
  refunded = order.buyer_currency.format(order.refund.total)
  goods = order.buyer_currency.format(order.refund.sale.terms.goods)
  "Order {id}: {refunded} of {goods} {order.buyer_currency} refunded, at {rate} {order.seller_currency} per {order.buyer_currency}\n"
}

// Only an order with a return fee has this column, which comes after the shipping.
const return_fee_column = 3

fn has_return_fee(order: Order) -> Bool { order.refund.sale.terms.return_fee > 0 }

pub fn text(order: Order) -> Text {
  // No statement contradicts what has been paid, or its later pieces could pay something twice.
  proved require all_explained(order, :exact)

  (buyer, seller) = (order.buyer_currency.code, order.seller_currency.code)
  var rows: List<List<Text>> = [
    ["piece", "goods", "shipping", "to buyer", "converted", "commission", "from seller"],
    ["", buyer, buyer, buyer, seller, seller, seller],
  ]

  if has_return_fee(order) {
    rows[0].insert(return_fee_column, "return fee")
    rows[1].insert(return_fee_column, buyer)
  }

  for at, reversal in order.refund.reversals() { rows.push(row(order, "{at + 1}", reversal)) }
  total = order.refund.at_once()
  rows.push(row(order, "total", total))

  heading(order)
    + unicode.format_table(rows, [:left, :right, :right, :right, :right, :right, :right, :right])
    + balance(order, total)
}

fn row(order: Order, label: Str, reversal: Reversal) -> List<Text> {
  var cells: List<Text> = [
    label,
    order.buyer_currency.format(reversal.goods),
    order.buyer_currency.format(reversal.shipping),
    order.buyer_currency.format(reversal.to_buyer()),
    order.seller_currency.format(reversal.seller_goods + reversal.seller_shipping),
    order.seller_currency.format(reversal.commission),
    order.seller_currency.format(reversal.from_seller()),
  ]

  if has_return_fee(order) {
    cells.insert(return_fee_column, order.buyer_currency.format(reversal.return_fee))
  }

  cells
}

fn balance(order: Order, total: Reversal) -> Text {
  sale = order.refund.sale
  paid = order.seller_currency.format(sale.payout())
  left = order.seller_currency.format(sale.payout() - total.from_seller())
  commission = order.seller_currency.format(sale.commission - total.commission)
  kept_fees = order.seller_currency.format(sale.terms.kept_fees)
  "The seller was paid {paid} {order.seller_currency}, and is left with {left}.\n"
    + "The marketplace keeps {commission} of commission and {kept_fees} of other fees.\n"
}
