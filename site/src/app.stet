import icons { Icon }
import ./board { Board }
import ./counter { Counter }
import ./fryer { Fryer }
import ./lesson { Lesson }
import ./orders { Orders }
import ./overlay
import ./receipt { Receipt }
import ./shop
import ./till { Till }

view Page() {
  <div class="shop light">
    <Awning/>
    <main>
      <div class="kitchen">
        <Orders game={lesson.game}/>
        <Fryer/>
        if lesson.is_on { <Lesson/> } else { <Counter/> }
      </div>
      <Till/>
    </main>
    match overlay.shown {
      some(:receipt) => <Receipt/>
      some(:board) => <Board/>
      none => {}
    }
  </div>
}

view Awning() {
  <header class="awning">
    <h1>"Two-Sided Doughnuts"</h1>
    <nav>
      <button class="plain" aria-label="Menu" on.click={overlay.show(:board)}>
        <Icon name={icons.layout_grid}/>
        <span>"Menu"</span>
      </button>
    </nav>
  </header>
}
