import ./theater { Theater }

view Page() {
  <main class="game dark">
    <header><h1>"For Those Just Joining Us"</h1></header>
    <section class="stage" aria-label="The street corner"><Theater/></section>
  </main>
}
