// Prints a bakery's best sellers in each shop, and then opens the remainder until nothing is left.

import leaders { Chart }

data Sale { product: Text, shop: Text, units: Int }

const sales: List<Sale> = [
  Sale { product: "Bread", shop: "Harbor", units: 410 },
  Sale { product: "Bread", shop: "Station", units: 280 },
  Sale { product: "Bagel", shop: "Station", units: 350 },
  Sale { product: "Scone", shop: "Harbor", units: 120 },
  Sale { product: "Scone", shop: "Station", units: 95 },
  Sale { product: "Muffin", shop: "Harbor", units: 60 },
  Sale { product: "Muffin", shop: "Station", units: 85 },
  Sale { product: "Pretzel", shop: "Station", units: 40 },
  Sale { product: "Tart", shop: "Harbor", units: 30 },
  Sale { product: "Tart", shop: "Harbor", units: -4 },  // A refund.
  Sale { product: "Rye", shop: "Harbor", units: 12 },
]

fn print_line(label: Str, cells: [Text]) {
  Console.print(label.pad_end(10) + cells.map(cell => cell.pad_start(9)).join(""))
}

fn print_chart(title: Str, chart: Chart<Text, Text>) {
  print_line(title, chart.series.map(shop => shop.name))
  for at, product in chart.categories {
    print_line(product, chart.series.map(shop => "{shop.amounts[at]}"))
  }

  if chart.has_remainder() {
    print_line("({chart.folded.size} more)", chart.series.map(shop => "{shop.remainder}"))
  }

  print_line("Total", chart.series.map(shop => "{shop.total}"))
}

fn main() {
  // Rye is new, so the owner wants to see it however little it sells.
  var chart = leaders.summarize(
    sales,
    category: sale => sale.product,
    series: sale => sale.shop,
    amount: sale => sale.units,
    limit: :count(3),
    required: ["Rye"],
  )

  print_chart("Sales", chart)
  while chart.expand() is some(inner) {
    Console.print("")
    print_chart("Remainder", inner)
    chart = inner
  }
}
