// A tariff as it's typed into a form, where the rows may be in any order.
import ./tariff { Amount, Band, Fraction, Problem, Rate, Step, Tariff }

pub data StepRow { key id: Int, step: Step }
pub data BandRow { key id: Int, band: Band }

pub data TariffEntry {
  steps: List<StepRow>,
  top_rate: Rate,
  surcharge: Fraction,
  fixed: Amount,
  bands: List<BandRow>,
}

pub fn TariffEntry.of(given: Tariff) -> TariffEntry {
  TariffEntry {
    steps: given.steps.map(step => StepRow { id: step.up_to, step }),
    top_rate: given.top_rate,
    surcharge: given.surcharge,
    fixed: given.fixed,
    bands: given.bands.map(band => BandRow { id: band.cutoff, band }),
  }
}

pub fn TariffEntry.finish(self) -> Tariff fails Problem {
  steps = @steps.map(row => row.step).sorted_by(step => step.up_to)
  bands = @bands.map(row => row.band).sorted_by(band => band.cutoff)
  Tariff(steps, @top_rate, @surcharge, @fixed, bands)
}

// A form matches its rows with another tab's by their keys. So in any two tariffs, rows have the
// same key just when they end at the same unit.
pub proof fn keys_follow_their_rows(before: Tariff, after: Tariff) {
  claim every was in TariffEntry.of(before).steps {
    every now in TariffEntry.of(after).steps {
      (was.id == now.id) == (was.step.up_to == now.step.up_to)
    }
  }

  claim every was in TariffEntry.of(before).bands {
    every now in TariffEntry.of(after).bands {
      (was.id == now.id) == (was.band.cutoff == now.band.cutoff)
    }
  }
}

test "opening the form and saving it changes nothing" (given: Tariff) {
  expect TariffEntry.of(given).finish() == given
}
