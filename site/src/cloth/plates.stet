// The food on the table, and the sign that says what the pudding costs.
import ../art/dishes { dish, dish_height, dish_width }
import ../art/layout { Point, plate_at }
import ../rules/food { Food }
import ../rules/table { Menu }
import ../rules/seating { Place }
import ../game
import ../art/threads
import ./needlework { Patch }
import ./pinned { Pinned }

pub view Plates() {
  live now = game.lunch.turns.get(game.turns_done)?.before else game.lunch.last

  <div class.arranging={game.stage == :arranging} aria-hidden="true">
    // The elements keep one order wherever the food goes, so that it can glide.
    for served in @now.plates.sorted_by(served => served.label()) key served {
      place = @now.plates.find(served) else panic("it came from these plates")
      <Dish served={served} place={place} at={position_of(place)}/>
    }
  </div>
}

fn position_of(place: Place) -> Point {
  :trading(index) = game.stage else return plate_at(place)
  threads.position(game.lunch.turns[index], index, place, game.progress)
}

view Dish(served: Food, place: Place, at: Point) {
  live sewn = dish(served)

  <Pinned
    class="dish"
    data-place={place + 1}
    x={at.x - 6.0}
    y={at.y - 6.0}
    width={dish_width}
    height={dish_height}
  >
    <Patch class="patch" sewn={@sewn}/>
    <span class="filling">{served.label()}</span>
  </Pinned>
}

pub view Price(menu: Menu) {
  <Pinned class="price" x={62.0} y={18.0} width={27} height={13}>
    <span>"the " <b>{menu.pudding.label}</b> " is given up"</span>
  </Pinned>
  <Pinned class="price sandwich" x={107.0} y={18.0} width={31} height={13}>
    <span>"only for " <b>{menu.price.label}</b></span>
    <Patch class="patch" sewn={dish(:sandwich(menu.price))}/>
  </Pinned>
}
