// What the chef and the master take on the open batch, and so what its rosettes need.
import worker
import ./game { chef_takings }
import ./ledger
import ./master { Master }
import ./rosettes { Marks }
import ./shop

pub live chef_cents = chef_takings(shop.batch)

pub live is_gold_given_up = ledger.records.given_up.has(shop.pick)

var latest_master: Master? = none

// These are none for a moment after a batch opens.
live master = if @latest_master is some(it) and it.batch == shop.batch { some(it) } else { none }

pub live marks = @master.map(it => {
  Marks { chef: @chef_cents, master: it.cents, is_gold_given_up: @is_gold_given_up }
})

// The search is made on another thread, if there's one to be had, so that play goes on meanwhile.
task find_master {
  restart on shop.batch

  // The batch is drawn first, and one that's only passed through costs no search.
  await sleep(100ms)
  if @master is not none { return }
  dealt = copy shop.batch
  @latest_master = await worker.run(() => Master(dealt)) else Master(dealt)
}

// This is for what can't wait. If the search hasn't ended, it's made here, and holds up the page.
pub fn find_master_now() -> Master {
  found = @master else Master(shop.batch)
  @latest_master = found
  found
}
