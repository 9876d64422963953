import ./choose_screen { ChooseScreen }

view Page() {
  <div class="app light">
    <header><h1>"My Picture Shopping Basket"</h1></header>
    <main><ChooseScreen/></main>
  </div>
}
