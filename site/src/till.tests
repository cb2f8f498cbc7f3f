import json
import test_tabs { wait }
import time
import ./master { Master }
import ./menu { Pick }
import ./playing { choose, flip, open_shop, rosette_marks, tops }
import ./prices { money }

with test_tabs

test "the till gives the takings that each rosette needs" {
  tab = open_shop()
  wait(2s)
  expect rosette_marks(tab) == ["Bronze $4.80", "Silver $7.40", "Gold $10.00"]
}

test "a batch can be played before its master is found, and never shows another's marks" {
  tab = open_shop()
  wait(2s)
  choose(tab, "Batch 18")
  expect rosette_marks(tab) == ["Bronze $4.40", "Silver …", "Gold …"]
  choose(tab, "Batch 4")
  flip(tab, 3, 3)
  expect tops(tab) == "BPIESR" and rosette_marks(tab) == ["Bronze $4.05", "Silver …", "Gold …"]
  wait(2s)
  expect rosette_marks(tab) == ["Bronze $4.05", "Silver $6.50", "Gold $8.95"]
}

// This test itself runs as native code.
test "a master takes the same in the page's JavaScript as in native code" {
  today = time.Date.parse("2027-01-09") else panic("that's a date")
  pick = each(Pick.numbered(18), Pick.daily(today), Pick.surprise(4_294_967_295))
  tab = open_shop(pick: json.encode(pick))
  wait(2s)
  expect rosette_marks(tab)[2] == "Gold {money(Master(pick.batch()).cents)}"
}
