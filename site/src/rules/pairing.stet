// Which two months are compared.
import ./household { Household, Name }
import ./months { Month }
import ./tariff { Bill, Tariff }

pub type Side = now | kept(Name)
pub data Pair { from: Side, to: Side }

// Picking the month that's on the other side swaps the two.
pub fn Pair.with_from(self, side: Side) -> Pair {
  Pair { from: side, to: if side == @to { @from } else { @to } }
}

pub fn Pair.with_to(self, side: Side) -> Pair {
  Pair { from: if side == @from { @to } else { @from }, to: side }
}

pub fn Pair.has_now(self) -> Bool { @from is :now or @to is :now }

fn Side.is_in(self, home: Household) -> Bool {
  match self {
    :now => true
    :kept(name) => home.months.find(name) is not none
  }
}

// It's the pair that was picked while the home has both, or else the month last kept and Now.
pub fn pair_to_show(home: Household, picked: Pair?) -> Pair? {
  claim (result is none) == home.months.kept.is_empty()
  claim if result is some(pair) { pair.from.is_in(home) and pair.to.is_in(home) }

  last = try home.months.last_kept()
  if picked is some(pair) and pair.from.is_in(home) and pair.to.is_in(home) { return pair }
  Pair { from: :kept(last.name), to: :now }
}

pub fn Side.month(self, home: Household, tariff: Tariff) -> Month? {
  match self {
    :now => Month("Now", home, tariff)
    :kept(name) => home.months.find(name)
  }
}

pub data Mark { name: Name, bill: Bill, is_first: Bool }

// The kept months to mark on this tariff's chart. Now needs no mark, since the home has its own.
pub fn Pair.marks(self, home: Household, tariff: Tariff) -> List<Mark> {
  // No mark is off the curve.
  claim every mark in result { mark.bill == tariff.bill(mark.bill.units) }

  var marks = List<Mark>()
  for at, side in [@from, @to] {
    if side is :kept(name) and home.months.find(name) is some(month) and month.tariff == tariff {
      marks.push(Mark { name, bill: month.bill(), is_first: at == 0 })
    }
  }

  marks
}
