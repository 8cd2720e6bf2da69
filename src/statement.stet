// What `settle` prints: each piece of an order's refund, and where that leaves the seller.
import printf
import unicode { Align }
import ./entitlement { Reversal }
import ./names
import ./orders { Order, Party }
import ./payments { all_explained }

pub fn heading(order: Order) -> Text {
  // Direction marks and line separators could disturb a statement too.
  id = printf.replace_control_chars(names.escaped(order.id))
  rate = order.rate.text().without_trailing_zeros()
  currency = order.buyer_currency
  refunded = currency.format(order.refund.total)
  goods = currency.format(order.refund.sale.terms.goods)
  "Order {id}: {refunded} of {goods} {currency} refunded, at {rate} {order.seller_currency} per {currency}\n"
}

// The columns of amounts, from left to right.
table Column  | title: Str    | in_currency_of: Party {
  goods       | "goods"       | :buyer
  shipping    | "shipping"    | :buyer
  return_fee  | "return fee"  | :buyer
  to_buyer    | "to buyer"    | :buyer
  converted   | "converted"   | :seller
  commission  | "commission"  | :seller
  from_seller | "from seller" | :seller
}

fn Column.amount(self, reversal: Reversal) -> Int {
  match self {
    :goods => reversal.goods
    :shipping => reversal.shipping
    :return_fee => reversal.return_fee
    :to_buyer => reversal.to_buyer()
    :converted => reversal.seller_goods + reversal.seller_shipping
    :commission => reversal.commission
    :from_seller => reversal.from_seller()
  }
}

const columns_without_fee = Column.all.filter(column => column is not :return_fee)

// The label is on the left. Any alignment past a statement's last column is ignored.
const alignments = [Align.left] + List.filled(Column.all.size, Align.right)

fn columns_of(order: Order) -> [Column] {
  if order.refund.sale.terms.return_fee > 0 { Column.all } else { columns_without_fee }
}

pub fn text(order: Order) -> Text {
  // No statement contradicts what has been paid, or its later pieces could pay something twice.
  proved require all_explained(order, :exact)

  columns = columns_of(order)
  var rows: List<List<Text>> = [
    row("piece", columns, column => column.title),
    row("", columns, column => order.currency_of(column.in_currency_of).code),
  ]

  rows.reserve(order.refund.pieces.size + 1)
  for at, reversal in order.refund.reversals() {
    rows.push(amounts_row(order, "{at + 1}", columns, reversal))
  }

  total = order.refund.at_once()
  rows.push(amounts_row(order, "total", columns, total))

  heading(order) + unicode.format_table(rows, alignments) + balance(order, total)
}

fn amounts_row(order: Order, label: Str, columns: [Column], reversal: Reversal) -> List<Text> {
  row(label, columns, column => {
    order.currency_of(column.in_currency_of).format(column.amount(reversal))
  })
}

inline fn row(label: Str, columns: [Column], cell: fn(Column) -> Text) -> List<Text> {
  List.filled_by(1 + columns.size, at => if at == 0 { label } else { cell(columns[at - 1]) })
}

fn balance(order: Order, total: Reversal) -> Text {
  sale = order.refund.sale
  paid = order.seller_currency.format(sale.payout())
  left = order.seller_currency.format(sale.payout() - total.from_seller())
  commission = order.seller_currency.format(sale.commission - total.commission)
  kept_fees = order.seller_currency.format(sale.terms.kept_fees)
  """
    The seller was paid {paid} {order.seller_currency}, and is left with {left}.
    The marketplace keeps {commission} of commission and {kept_fees} of other fees.

    """
}
