import ./counter { Counter }
import ./fryer { Fryer }
import ./orders { Orders }
import ./overlay
import ./receipt { Receipt }
import ./shop
import ./till { Till }

view Page() {
  <div class="shop light">
    <header class="awning"><h1>"Two-Sided Doughnuts"</h1></header>
    <main>
      <div class="kitchen">
        <Orders game={shop.game}/>
        <Fryer/>
        <Counter/>
      </div>
      <Till title={shop.pick.title()} game={shop.game}/>
    </main>
    match overlay.shown {
      some(:receipt) => <Receipt/>
      none => {}
    }
  </div>
}
