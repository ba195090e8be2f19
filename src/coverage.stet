// Finds the bulletins that can't reach any appliance that has been built so far.
import ./bulletins
import ./catalog { Bulletin, Catalog, Run }
import ./days { Day }
import ./plate { Plate }
import ./readings { applies, some_reading_needs }

// It applies to an appliance that the run could have built by today, and numbered with its layout.
spec fn reaches(bulletin: Bulletin, run: Run, today: Day) -> Bool {
  any day: Day {
    any number: Int {
      run.span.first <= day <= min(run.span.last, today)
        and 0 <= number < 10.power(run.layout.sequence_end - run.layout.sequence_start)
        and applies(bulletin, run, day, number)
    }
  }
}

spec fn covers_nothing(bulletin: Bulletin, runs: [Run], today: Day) -> Bool {
  every run in runs { not reaches(bulletin, run, today) }
}

// Returns their ids, in the catalog's order.
pub fn ids_covering_nothing(catalog: Catalog, today: Day) -> List<Text> {
  claim result
    == catalog.bulletins
      .filter(bulletin => covers_nothing(bulletin, catalog.runs, today))
      .map(bulletin => bulletin.id)

  // Trying every bulletin on every run would take seconds.
  by_model = runs_by_model(catalog.runs)
  var ids = List<Text>()
  for bulletin in catalog.bulletins {
    covers_some = bulletin.models.any(model => {
      by_model.get(model) is some(runs) and runs.any(run => covers_part_of(bulletin, run, today))
    })

    prove covers_some == not covers_nothing(bulletin, catalog.runs, today)
    if not covers_some { ids.push(bulletin.id) }
  }

  ids
}

fn runs_by_model(runs: [Run]) -> Map<Text, List<read Run>> {
  claim every model, own in result {
    every run in own { runs.has(run) and run.model == model }
  }

  claim every run in runs {
    result.get(run.model) is some(own) and any listed in own { listed == run }
  }

  var by_model = Map<Text, List<read Run>>()
  for run in runs { by_model.get_or_insert(run.model, []).push(run) }
  by_model
}

// The run is known to be of one of the bulletin's models, which may be a long list.
fn covers_part_of(bulletin: Bulletin, run: Run, today: Day) -> Bool {
  claim if bulletin.models.has(run.model) { result == reaches(bulletin, run, today) }

  // If it reaches any of the run's appliances, it reaches the one with its first day and number.
  spec first_day = max(run.span.first, bulletin.built().first)
  prove if readings.is_for_run(bulletin, run) and first_day <= bulletin.built().last {
    applies(bulletin, run, first_day, bulletin.numbers().first)
  }

  so_far = run.days_so_far(today) else return false
  bulletin.built().overlaps(so_far)
    and bulletin.numbers().first < 10.pow(run.layout.sequence_end - run.layout.sequence_start)
    and bulletins.names_factory(bulletin, run)
}

// A bulletin that any plate's reply would list is never said to cover nothing.
pub proof fn listed_bulletins_cover_something(
  bulletin: Bulletin,
  runs: [Run],
  worn: Plate,
  today: Day,
) {
  require some_reading_needs(bulletin, runs, worn, today)
  claim not covers_nothing(bulletin, runs, today)
}
