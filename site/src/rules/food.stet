// What there is to eat. A habit looks only at what a food is like, so a pudding with jam in it is
// taken just as a jam sandwich is.

pub type Shape = crusted | triangle | round

pub table Sandwich | label: Str       | has_jam: Bool | shape: Shape | is_smelly: Bool {
  strawberry       | "strawberry jam" | true          | :triangle    | false
  plum             | "plum jam"       | true          | :crusted     | false
  egg              | "egg"            | false         | :triangle    | true
  sardine          | "sardine"        | false         | :crusted     | true
  cress            | "cress"          | false         | :triangle    | false
  cheese           | "cheese"         | false         | :crusted     | false
}

pub table Pudding | label: Str       | has_jam: Bool | shape: Shape {
  blancmange      | "blancmange"     | false         | :round
  roly_poly       | "jam roly-poly"  | true          | :round
  pie             | "apple pie"      | false         | :crusted
  tart            | "jam tart"       | true          | :crusted
  cake            | "chocolate cake" | false         | :triangle
  sponge          | "jam sponge"     | true          | :triangle
}

pub type Food = sandwich(Sandwich) | pudding(Pudding)

pub fn Food.label(self) -> Text {
  match self {
    :sandwich(sandwich) => sandwich.label
    :pudding(pudding) => pudding.label
  }
}

pub fn Food.has_jam(self) -> Bool {
  match self {
    :sandwich(sandwich) => sandwich.has_jam
    :pudding(pudding) => pudding.has_jam
  }
}

pub fn Food.shape(self) -> Shape {
  match self {
    :sandwich(sandwich) => sandwich.shape
    :pudding(pudding) => pudding.shape
  }
}

pub fn Food.is_smelly(self) -> Bool { self is :sandwich(sandwich) and sandwich.is_smelly }
