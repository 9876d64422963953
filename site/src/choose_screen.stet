import ./bar { Bar }
import ./basket_view { BasketView }
import ./my_purse { MyPurse }
import ./put_back_choices { PutBackChoices }
import ./shelf_view { ShelfView }
import ./trip

pub view ChooseScreen() {
  <div class="choose">
    <div class="top"><Bar/></div>
    <div class="shelf"><ShelfView/></div>
    <BasketView/>
    <div class="next" tabindex="-1">
      if trip.is_too_much or trip.has_sold_out { <PutBackChoices/> } else { <MyPurse/> }
    </div>
  </div>
}
