// Steps and checks that the page tests share.
import test_tabs { BrowserTab, css }
import ./mission { Mission }
import ./model { Model }

// Reads back every figure of the first four pairs.
pub fn expect_ranking(tab: BrowserTab, asked: Mission) {
  known = Model(asked)
  pairs = known.pairs()
  best = pairs[..min(4, pairs.size)]
  expect tab.texts(css(".pairs header small"))
    == ["{known.before.size} before × {known.after.size} after"]
  expect tab.texts(css(".pair .scene-line b"))
    == best.flat_map(ids => ids.map(id => known.name(id)))
  expect tab.texts(css(".score b")) == best.map(ids => known.percent(known.comparable(ids)))
  expect tab.texts(css(".score small")) == best.map(ids => model.square_km(known.comparable(ids)))
}
