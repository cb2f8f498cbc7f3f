// A crash puts the browser's local storage back as it was at some earlier time.
import test_tabs { BrowserTab, css, wait }
import ./playing { choose, cook, first_master, open_shop, read_menu, watch_master }

with test_tabs

type Opened = Int where 1 <= it <= 2

// Batch 1's games win one star or gold, and batch 2's wins one star.
type Outcome = one_star | gold | second_batch

fn play(tab: BrowserTab, outcome: Outcome) {
  choose(tab, if outcome == :second_batch { "Batch 2" } else { "Batch 1" })
  match outcome {
    :one_star => cook(tab, first_master[..1])
    :gold => cook(tab, first_master)
    :second_batch => cook(tab, [(2, 5)])
  }

  tab.click("Start over")
}

// Whether the gold has been given up, on batch 1 and on batch 2.
fn golds_given_up(tab: BrowserTab) -> List<Bool> {
  List.filled_by(2, i => {
    choose(tab, "Batch {i + 1}")
    tab.count(css(".till .given-up")) > 0
  })
}

fn local_storage(tab: BrowserTab) -> Map<Text, Text?> {
  Map.of(tab.stored_keys(:local), key => (key, tab.stored(:local, key)))
}

fn crash(tab: BrowserTab, on_disk: Map<Text, Text?>) {
  for key in tab.stored_keys(:local) {
    tab.store(:local, key, on_disk.get(key) else none, is_heard: false)
  }

  tab.reload()
}

type Event = play(Outcome) | give_up_gold(Opened)

const events: List<Event> = [
  :play(:one_star), :play(:gold), :play(:second_batch), :give_up_gold(1), :give_up_gold(2),
]

test "however far back a crash goes, every result and given-up gold is as it was" {
  set_time_limit(120s)
  tab = open_shop()
  var earlier = List<Map<Text, Text?>>()
  for _ in 0..2 {
    earlier.push(local_storage(tab))
    match events[each(0..events.size)] {
      :play(outcome) => play(tab, outcome)
      :give_up_gold(batch) => {
        choose(tab, "Batch {batch}")
        watch_master(tab, has_gold: read_menu(tab).batches[batch - 1].ends_with("Gold"))
        tab.click("Return to my batch")
      }
    }

    before = (read_menu(tab), golds_given_up(tab))
    for on_disk in earlier {
      crash(tab, on_disk)
      expect (read_menu(tab), golds_given_up(tab)) == before
    }
  }
}

test "a result that's only in local storage outlasts a crash, once the page has seen it" {
  tab = open_shop()
  on_disk = local_storage(tab)
  saved = `{"bests":[[{"numbered":2},{"stars":2,"cents":300}]],"given_up":[{"numbered":1}]}`
  tab.store(:local, "records", saved)
  crash(tab, on_disk)
  expect read_menu(tab).batches[..2] == ["GLAZED ☆ ☆ ☆ Batch 1", "SUGARY ★ ★ ☆ Best $3.00"]
  expect golds_given_up(tab) == [true, false]
}

test "what two tabs record at the same moment is kept, though one save replaces the other" {
  (first, second) = (open_shop(), open_shop())
  play(first, :one_star)
  second.store(:local, "records", `{"bests":[[{"numbered":2},{"stars":2,"cents":300}]]}`)
  wait(1s)
  for tab in [first, second] {
    expect read_menu(tab).batches[..2] == ["GLAZED ★ ☆ ☆ Best $2.15", "SUGARY ★ ★ ☆ Best $3.00"]
  }
}
