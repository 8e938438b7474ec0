// The five tables. Their menus were chosen so that no way of playing can strand a child, and
// samplers.tests plays every possible game to check that.
import ./food { Pudding, Sandwich }
import ./seating { Child, seat_count }
import ./table { Menu }
import ./week { Week }

// A motto has six words, and one is sewn for each pudding.
pub table Sampler | title: Str   | motto: Str {
  nursery         | "Nursery"    | "Always ask before leaving the table"
  schoolroom      | "Schoolroom" | "It is rude to count heads"
  orchard         | "Orchard"    | "Tidy children leave nothing behind them"
  vicarage        | "Vicarage"   | "Children should be seen only briefly"
  attic           | "Attic"      | "Thank you for having had us"
}

pub fn Sampler.monday(self) -> Week { Week(children_of(self), menus_of(self)) }

fn children_of(sampler: Sampler) -> [Child; seat_count] {
  match sampler {
    :nursery => [
      Child { name: "Ada", height: 0, habit: :passes_crusts },
      Child { name: "Bert", height: 1, habit: :passes_triangles },
      Child { name: "Cora", height: 2, habit: :trades_smaller },
      Child { name: "Dev", height: 3, habit: :reaches_past },
      Child { name: "Edie", height: 4, habit: :takes_jam },
      Child { name: "Fred", height: 5, habit: :swaps_across },
    ]
    :schoolroom => [
      Child { name: "Gus", height: 0, habit: :pushes_smelly },
      Child { name: "Hetty", height: 1, habit: :takes_jam },
      Child { name: "Ivo", height: 2, habit: :trades_smaller },
      Child { name: "June", height: 3, habit: :trades_bigger },
      Child { name: "Kit", height: 4, habit: :passes_triangles },
      Child { name: "Lola", height: 5, habit: :passes_crusts },
    ]
    :orchard => [
      Child { name: "Mei", height: 0, habit: :passes_crusts },
      Child { name: "Ned", height: 1, habit: :takes_jam },
      Child { name: "Olive", height: 2, habit: :passes_triangles },
      Child { name: "Pip", height: 3, habit: :wants_own },
      Child { name: "Quinn", height: 4, habit: :trades_smaller },
      Child { name: "Ruth", height: 5, habit: :reaches_past },
    ]
    :vicarage => [
      Child { name: "Sid", height: 0, habit: :swaps_across },
      Child { name: "Tess", height: 1, habit: :takes_jam },
      Child { name: "Uma", height: 2, habit: :copies },
      Child { name: "Vic", height: 3, habit: :trades_bigger },
      Child { name: "Wilf", height: 4, habit: :passes_triangles },
      Child { name: "Zora", height: 5, habit: :passes_crusts },
    ]
    :attic => [
      Child { name: "Alma", height: 0, habit: :passes_crusts },
      Child { name: "Basil", height: 1, habit: :takes_jam },
      Child { name: "Clem", height: 2, habit: :trades_smaller },
      Child { name: "Dot", height: 3, habit: :passes_triangles },
      Child { name: "Ezra", height: 4, habit: :feeds_absent },
      Child { name: "Flo", height: 5, habit: :copies },
    ]
  }
}

fn menu(pudding: Pudding, price: Sandwich, packed: [Sandwich; seat_count]) -> Menu {
  Menu { pudding, price, packed }
}

fn menus_of(sampler: Sampler) -> [Menu; seat_count] {
  match sampler {
    :nursery => [
      menu(:blancmange, :strawberry, [:sardine, :strawberry, :cheese, :egg, :plum, :cress]),
      menu(:pie, :cheese, [:egg, :plum, :cress, :strawberry, :cheese, :sardine]),
      menu(:blancmange, :egg, [:plum, :sardine, :cheese, :strawberry, :egg, :cress]),
      menu(:sponge, :sardine, [:plum, :egg, :cress, :sardine, :strawberry, :cheese]),
      menu(:tart, :cheese, [:sardine, :egg, :strawberry, :plum, :cheese, :cress]),
      menu(:roly_poly, :cress, [:plum, :sardine, :egg, :cheese, :cress, :strawberry]),
    ]
    :schoolroom => [
      menu(:blancmange, :plum, [:cheese, :plum, :sardine, :strawberry, :cress, :egg]),
      menu(:pie, :cheese, [:plum, :cress, :sardine, :strawberry, :egg, :cheese]),
      menu(:cake, :sardine, [:cheese, :cress, :sardine, :strawberry, :egg, :plum]),
      menu(:sponge, :plum, [:cress, :sardine, :egg, :plum, :strawberry, :cheese]),
      menu(:tart, :sardine, [:strawberry, :cress, :plum, :sardine, :egg, :cheese]),
      menu(:roly_poly, :cheese, [:cress, :plum, :sardine, :cheese, :egg, :strawberry]),
    ]
    :orchard => [
      menu(:blancmange, :strawberry, [:sardine, :strawberry, :plum, :cheese, :egg, :cress]),
      menu(:pie, :plum, [:cheese, :cress, :strawberry, :sardine, :egg, :plum]),
      menu(:cake, :cheese, [:plum, :strawberry, :cress, :egg, :sardine, :cheese]),
      menu(:tart, :sardine, [:strawberry, :plum, :egg, :cress, :cheese, :sardine]),
      menu(:sponge, :egg, [:strawberry, :cress, :egg, :sardine, :cheese, :plum]),
      menu(:roly_poly, :cress, [:cheese, :egg, :cress, :plum, :sardine, :strawberry]),
    ]
    :vicarage => [
      menu(:blancmange, :cress, [:strawberry, :sardine, :plum, :cress, :cheese, :egg]),
      menu(:cake, :cheese, [:egg, :cheese, :strawberry, :sardine, :plum, :cress]),
      menu(:pie, :cress, [:egg, :cress, :sardine, :cheese, :strawberry, :plum]),
      menu(:roly_poly, :egg, [:egg, :sardine, :plum, :cress, :strawberry, :cheese]),
      menu(:tart, :strawberry, [:plum, :egg, :cheese, :cress, :strawberry, :sardine]),
      menu(:sponge, :sardine, [:cress, :sardine, :cheese, :plum, :egg, :strawberry]),
    ]
    :attic => [
      menu(:blancmange, :strawberry, [:egg, :cheese, :strawberry, :plum, :cress, :sardine]),
      menu(:cake, :plum, [:sardine, :cress, :plum, :strawberry, :cheese, :egg]),
      menu(:pie, :egg, [:sardine, :egg, :cheese, :plum, :cress, :strawberry]),
      menu(:roly_poly, :cress, [:cheese, :strawberry, :cress, :plum, :egg, :sardine]),
      menu(:sponge, :egg, [:strawberry, :plum, :cheese, :egg, :cress, :sardine]),
      menu(:tart, :cress, [:strawberry, :plum, :cheese, :cress, :sardine, :egg]),
    ]
  }
}
