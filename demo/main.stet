// Searches a small town for "late bakery" twice: once for someone who's walking, and once for
// someone who's driving. Positions are in meters from home.

import nearby { Falloff, Index, Item, Point, Query, preferred, required }

data Shop { name: Text, x: F64, y: F64, terms: List<(Text, F64)> }

const shops: List<Shop> = [
  Shop { name: "Corner Loaf", x: 60.0, y: 80.0, terms: [("bakery", 0.8), ("late", 0.3)] },
  Shop { name: "Midnight Oven", x: 2400.0, y: -1800.0, terms: [("bakery", 1.0), ("late", 0.9)] },
  Shop { name: "Dawn Buns", x: -500.0, y: 0.0, terms: [("bakery", 1.0), ("early", 1.0)] },
  Shop { name: "All-Night Laundry", x: 5.0, y: 0.0, terms: [("laundry", 1.0), ("late", 1.0)] },
]

fn show_search(index: Index, title: Str, falloff: Falloff) {
  query = Query {
    near: Point { x: 0.0, y: 0.0 },
    terms: [preferred("late"), required("bakery")],
    falloff,
  }

  Console.print(title)
  for hit in index.search(query) {
    name = shops[hit.id].name.pad_end(14)
    parts = "{hit.text_score.to_fixed(2)} text + {hit.distance_score.to_fixed(2)} distance"
    Console.print("  {name} {hit.score.to_fixed(2)} = {parts}, {hit.distance.to_fixed(0)} m away")
  }
}

fn main() {
  var index = Index.new()
  for id, shop in shops {
    index.put(Item { id, position: Point { x: shop.x, y: shop.y }, terms: shop.terms })
  }

  show_search(index, "Walking", :exponential(500.0))
  show_search(index, "Driving", :exponential(5000.0))
}
