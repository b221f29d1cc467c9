// The two months that this tab is comparing. The choice isn't saved, and isn't a step to undo.
import ./desk
import ./rules/household { Identity }
import ./rules/months { Month }
import ./rules/pairing { Pair, pair_to_show }

data Picked { who: Identity, pair: Pair }

var picked: Picked? = none

pub live pair =
  pair_to_show(desk.home, if @picked is some(it) and it.who == desk.who { it.pair } else { none })

pub live from: Month? = if @pair is some(it) { it.from.month(desk.home, desk.tariff) } else { none }
pub live to: Month? = if @pair is some(it) { it.to.month(desk.home, desk.tariff) } else { none }

pub fn pick(chosen: Pair) { @picked = Picked { who: desk.who, pair: chosen } }

// Goes back to comparing the month last kept with Now.
pub fn start_over() { @picked = none }
