// Depots and requests that the tests of several subjects use.
import ./fixtures { usual_day }
import ./order
import ./report
import ./rows { Rows, counted_lots }

pub fn report_request() -> report.Request {
  report.Request { day: usual_day(), min_days: 30, months: 12 }
}

pub fn order_request(households: order.Households) -> order.Request {
  order.Request { day: usual_day(), min_days: 30, households }
}

// Each can needs 100 g of the loose beans, and then there are 100 kits.
pub fn beans() -> Rows {
  Rows {
    kit: ["Beans,500,g"],
    stock: ["B1,Beans,10,kg,2028-01-31,,", "C1,Canned beans,100,each,2029-01-31,,"],
    substitutes: ["Beans,400,g,Canned beans,1,each"],
  }
}

// One line, which is stocked only in sealed packs. `held` has the number of each size.
pub fn sealed(item: Str, need: Str, sizes: [Str], held: [Int]) -> Rows {
  names = sizes.map(size => "{item} {size.replace(",", " ")}")
  Rows {
    kit: ["{item},{need}"],
    stock: List.filled_by(sizes.size, at => "A,{names[at]},{held[at]},each,never,,"),
    substitutes: List.filled_by(sizes.size, at => "{item},{sizes[at]},{names[at]},1,each"),
  }
}

// Its mixes make the search branch.
pub fn cups() -> Rows {
  Rows {
    kit: ["Cup,19,each"],
    stock: counted_lots([("Cup", 7), ("Jug", 6), ("Bowl", 3)]),
    substitutes: ["Cup,15,each,Jug,1,each", "Cup,7,each,Bowl,1,each"],
  }
}

// An odd number of sheets makes the search branch.
pub fn tangled(sheets: Int, tarps: Int) -> Rows {
  Rows {
    kit: ["Blanket,2,each", "Mat,2,each"],
    stock: counted_lots([("Sheet", sheets), ("Tarp", tarps)]),
    substitutes: [
      "Blanket,1,each,Sheet,1,each",
      "Blanket,2,each,Tarp,1,each",
      "Mat,1,each,Sheet,1,each",
      "Mat,2,each,Tarp,1,each",
    ],
  }
}
