import icons { Icon }
import ./board { Board }
import ./counter { Counter }
import ./fryer { Fryer }
import ./lesson { Lesson }
import ./orders { Orders }
import ./overlay
import ./receipt { Receipt }
import ./shop
import ./word_book { WordBook }
import ./till { Till }

view Page() {
  <div class="shop light">
    <Awning/>
    <main>
      <div class="kitchen">
        <Orders game={lesson.game}/>
        <Fryer/>
        if lesson.is_on { <Lesson/> } else { <Counter/> }
      </div>
      <Till/>
    </main>
    match overlay.shown {
      some(:receipt) => <Receipt/>
      some(:board) => <Board/>
      some(:word_book) => <WordBook/>
      none => {}
    }
  </div>
}

view Awning() {
  <header class="awning">
    <h1>"Two-Sided Doughnuts"</h1>
    <nav>
      <Tool label="Menu" on.click={overlay.show(:board)}><Icon name={icons.layout_grid}/></Tool>
      <Tool label="Words" on.click={overlay.show(:word_book)}><Icon name={icons.book_open}/></Tool>
    </nav>
  </header>
}

// On a narrow screen only the icon shows.
view Tool(label: Str, children: view(), ...button) {
  <button class="plain" aria-label={label} ...>children() <span>{label}</span></button>
}
