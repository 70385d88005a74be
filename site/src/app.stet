import ./board { Board }

view Page() {
  <main class="dark">
    <header><h1>"The Spike With " <em>"Five"</em> " Neighbors"</h1></header>
    <Board/>
  </main>
}
