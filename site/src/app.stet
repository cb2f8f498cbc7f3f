import ./fryer { Fryer }

view Page() {
  <div class="shop light">
    <header class="awning"><h1>"Two-Sided Doughnuts"</h1></header>
    <main><Fryer/></main>
  </div>
}
