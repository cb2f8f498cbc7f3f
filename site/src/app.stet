import icons { Icon }
import widgets/dialog
import ./board { Board }
import ./counter { Counter }
import ./display
import ./fryer { Fryer }
import ./help { Help, Legend }
import ./keys
import ./ledger
import ./lesson { Lesson }
import ./orders { Orders }
import ./overlay
import ./receipt { Receipt }
import ./sound
import ./till { Till }
import ./word_book { WordBook }

// No button, key or task gives up a gold without the player's yes.
claim before ledger.give_up_gold(_) { dialog.confirm returned true }

view Page() {
  <div class="shop light" on.keydown={keys.hear(event)}>
    <Awning/>
    <main>
      <div class="kitchen">
        <Orders game={display.game}/>
        <Fryer/>
        if lesson.game is some(game) { <Lesson game={game}/> } else { <Counter/> }
      </div>
      <div class="wall">
        <Legend/>
        <Till/>
      </div>
    </main>
    match overlay.shown {
      some(:receipt) => <Receipt/>
      some(:board) => <Board/>
      some(:word_book) => <WordBook/>
      some(:help) => <Help/>
      none => {}
    }
    <dialog.ConfirmDialog/>
  </div>
}

view Awning() {
  <header class="awning">
    <h1>"Two-Sided Doughnuts"</h1>
    <nav>
      <Tool label="Menu" on.click={overlay.show(:board)}><Icon name={icons.layout_grid}/></Tool>
      <Tool label="Words" on.click={overlay.show(:word_book)}><Icon name={icons.book_open}/></Tool>
      <Tool label="How to play" on.click={overlay.show(:help)}>
        <Icon name={icons.circle_question_mark}/>
      </Tool>
      <Tool label="Sound" aria-pressed={sound.is_on} on.click={sound.toggle()}>
        <Icon name={if sound.is_on { icons.volume_2 } else { icons.volume_x }}/>
      </Tool>
    </nav>
  </header>
}

// On a narrow screen only the icon shows.
view Tool(label: Str, children: view(), ...button) {
  <button class="plain" aria-label={label} ...>children() <span>{label}</span></button>
}
