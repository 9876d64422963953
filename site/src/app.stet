import ./shelf_view { ShelfView }

view Page() {
  <main class="light" style.display="grid" style.height="100dvh"><ShelfView/></main>
}
