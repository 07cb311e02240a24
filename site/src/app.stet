import ./views/home { Home }

view Page() {
  <main class="dark"><Home/></main>
}
