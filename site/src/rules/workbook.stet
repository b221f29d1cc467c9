// All that a volunteer has entered: one tariff, and the households that are billed under it.
import json { Json }
import ./examples
import ./household { Household, Identity }
import ./ids
import ./tariff { Tariff, delhi }

pub type Households = List<Household> where it.size >= 1

pub type Workbook { pub tariff: Tariff, pub readonly households: Households }
  // Opening, saving and removing all find a household by its id, so no two may share one.
  claim every i in 0..@households.size {
    every j in 0..i { @households[i].id != @households[j].id }
  }
  // Only an open reading is kept. A closed one would make a later cut look like missing units.
  claim every home in @households { not home.has_reached_reading() }

pub Workbook is Json

pub fn Workbook.new(take tariff: Tariff, take home: Household) -> Workbook {
  Workbook { tariff, households: [home.settled()] }
}

pub fn example() -> Workbook {
  Workbook { tariff: delhi(), households: examples.households() }
}

spec fn Workbook.has(self, id: Int) -> Bool {
  any home in @households { home.id == id }
}

pub fn Workbook.find(self, id: Int) -> Household? {
  claim (result is none) == not @has(id)
  claim every home in @households {
    if home.id == id { result == home }
  }

  @households.first_where(home => home.id == id)
}

// It's none if the household has been removed, or a backup has put another in its place.
pub fn Workbook.find_same(self, who: Identity) -> Household? {
  claim if result is some(home) { home.identity() == who }
  claim every home in @households {
    if home.identity() == who { result == home }
  }

  home = try @find(who.id)
  if home.identity() == who { home } else { none }
}

// How a household came to be in this browser is no part of a backup.
pub fn Workbook.as_backup(self) -> Workbook {
  claim result.tariff == @tariff
  claim result.households == @households.map(home => home.with_arrival(none))

  Workbook { ..self, households: @households.map(home => home.with_arrival(none)) }
}

// The workbook that opening a backup leaves. The time keeps a new arrival apart from those of
// households that have gone, which a sleeping tab may still hold.
pub fn Workbook.replaced_by(self, backup: Workbook, now_ms: Int) -> Workbook {
  claim result.tariff == backup.tariff and result.households.size == backup.households.size
  claim every at, given in backup.households {
    result.households[at].with_arrival(none) == given.with_arrival(none)
  }

  // No household of the backup's is taken for one that was here, unless they're the same
  // throughout.
  claim every home in result.households {
    every was in @households {
      if home.identity() == was.identity() { home == was }
    }
  }

  arrival = ids.unused_id(@households.map(home => home.arrival else now_ms) + [now_ms])
  Workbook { ..backup, households: backup.households.map(given => @taking_in(given, arrival)) }
}

fn Workbook.taking_in(self, given: Household, arrival: Int) -> Household {
  if @find(given.id) is some(here) and here == given.with_arrival(here.arrival) { return here }
  given.with_arrival(arrival)
}

// Another tab may have removed the household, and then the first one stands in for it.
pub fn Workbook.household(self, id: Int) -> Household {
  claim every home in @households {
    if home.id == id { result == home }
  }

  claim if not @has(id) { result == @households[0] }

  @find(id) else @households[0]
}

// The id of the household to show when this workbook takes the place of another. It's the preferred
// one, unless that would leave every change out of sight.
pub fn Workbook.id_to_show(self, replaced: Workbook, preferred: Int) -> Int {
  claim never panics
  claim terminates
  spec changes = @households.filter(home => not replaced.households.has(home))
  claim if changes.is_empty() or any home in changes { home.id == preferred } {
    result == preferred
  } else {
    any home in changes { home.id == result }
  }

  changed = @households.filter(home => replaced.find(home.id) != home)
  if changed.any(home => home.id == preferred) {
    preferred
  } else {
    changed.first()?.id else preferred
  }
}

// Replaces the household that has this id, if the workbook still has it.
pub fn Workbook.put_household(edit self, take home: Household) {
  claim never panics
  claim terminates
  claim @tariff == old @tariff
  claim every at, was in old @households {
    if was.id == home.id {
      @households == (old @households).with_item_at(at, home.settled())
    }
  }

  claim if not (old self).has(home.id) { self == old self }

  if @households.find_where(other => other.id == home.id) is some(at) {
    @households[at] = home.settled()
  }
}

// Adds a household like this one under an id of its own, which it returns.
pub fn Workbook.add_household(edit self, like: Household) -> Int {
  claim never panics
  claim terminates
  claim @tariff == old @tariff
  claim @households == old @households + [like.with_id(result).settled()]

  id = @unused_id()
  @households.push(like.with_id(id).settled())
  id
}

fn Workbook.unused_id(self) -> Int { ids.unused_id(@households.map(home => home.id)) }

// There's always a household to show, so removing the last one leaves an empty one.
pub fn Workbook.remove_household(edit self, id: Int) {
  claim never panics
  claim terminates
  claim @tariff == old @tariff and not @has(id)
  claim every at, was in old @households {
    if was.id == id and old @households.size > 1 { @households == (old @households).without(at) }
  }

  claim if not (old self).has(id) { self == old self }

  kept = @households.filter(home => home.id != id)
  @households = if kept.is_empty() { [Household(@unused_id(), "My home")] } else { kept }
}
