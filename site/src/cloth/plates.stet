// The food on the table, and the sign that says what the pudding costs.
import ../art/dishes { dish, dish_height, dish_width }
import ../art/layout { Point, plate_at }
import ../rules/food { Food }
import ../rules/table { Menu, Table }
import ./needlework { Patch }
import ./pinned { Pinned }

pub view Plates(now: Table) {
  for place, served in now.plates key served { <Dish served={served} at={plate_at(place)}/> }
}

view Dish(served: Food, at: Point) {
  live sewn = dish(served)

  <Pinned class="dish" x={at.x - 6.0} y={at.y - 6.0} width={dish_width} height={dish_height}>
    <Patch class="patch" sewn={@sewn}/>
    <span class="filling">{served.label()}</span>
  </Pinned>
}

pub view Price(menu: Menu) {
  <Pinned class="price" x={62.0} y={18.0} width={27} height={13}>
    <span>"the " <b>{menu.pudding.label}</b> " is given up"</span>
  </Pinned>
  <Pinned class="price sandwich" x={107.0} y={18.0} width={31} height={13}>
    <span>"only for " <b>{menu.price.label}</b></span>
    <Patch class="patch" sewn={dish(:sandwich(menu.price))}/>
  </Pinned>
}
