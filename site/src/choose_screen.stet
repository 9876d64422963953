import ./bar { Bar }
import ./basket_view { BasketView }
import ./shelf_view { ShelfView }

pub view ChooseScreen() {
  <div class="choose">
    <div class="top"><Bar/></div>
    <div class="shelf"><ShelfView/></div>
    <BasketView/>
  </div>
}
