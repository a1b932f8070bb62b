import ./views/sheet { Sheet }

view Page() {
  <main class="app"><Sheet/></main>
}
