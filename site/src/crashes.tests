// A crash puts the browser's local storage back as it was at some earlier time.
import test_tabs { BrowserTab, css }
import ./playing { choices, choose, cook, first_master, open_muted }

with test_tabs

type Opened = Int where 1 <= it <= 2

// Batch 1's games win one star, two stars, silver and gold, and batch 2's wins one star.
type Outcome = one_star | two_stars | silver | gold | second_batch

type Event = play(Outcome) | give_up_gold(Opened) | crash(back_to: u8)
type Events = List<Event> where it.size <= 6

fn play(tab: BrowserTab, outcome: Outcome) {
  choose(tab, if outcome == :second_batch { "Batch 2" } else { "Batch 1" })
  match outcome {
    :one_star => cook(tab, first_master[..1])
    :two_stars => cook(tab, first_master[..2])
    :silver => cook(tab, first_master[..9])
    :gold => cook(tab, first_master)
    :second_batch => cook(tab, [(2, 5)])
  }

  tab.click("Start over")
}

fn watch_master(tab: BrowserTab, batch: Opened) {
  choose(tab, "Batch {batch}")
  tab.click("Watch the master")
  if tab.count(css("dialog")) > 0 { tab.click("Watch, and give up gold") }
  tab.click("Return to my batch")
}

// Each batch's line on the menu, and whether its gold has been given up.
fn achievements(tab: BrowserTab) -> List<(Text, Bool)> {
  List.filled_by(2, i => {
    tab.click("Menu")
    line = choices(tab)[i]
    tab.click("Batch {i + 1}")
    (line, tab.count(css(".till .given-up")) > 0)
  })
}

fn local_storage(tab: BrowserTab) -> Map<Text, Text?> {
  Map.of(tab.stored_keys(:local), key => (key, tab.stored(:local, key)))
}

fn expect_nothing_lost(events: [Event]) {
  tab = open_muted()
  var earlier = [local_storage(tab)].list()
  for event in events {
    match event {
      :play(outcome) => play(tab, outcome)
      :give_up_gold(batch) => watch_master(tab, batch)
      :crash(back_to) => {
        before = achievements(tab)
        on_disk = earlier[back_to % earlier.size]
        for key in tab.stored_keys(:local) {
          tab.store(:local, key, on_disk.get(key) else none, is_heard: false)
        }

        tab.reload()
        expect achievements(tab) == before
      }
    }

    earlier.push(local_storage(tab))
  }
}

test "however far back a crash goes, every result and given-up gold is as it was" (
  events: Events,
  back_to: u8,
) {
  set_time_limit(10m)
  expect_nothing_lost(events + [:crash(back_to)])
}
