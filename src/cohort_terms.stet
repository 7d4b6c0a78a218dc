// What each kind of entry makes of a cohort's record. The ledger's claims compare whole records
// with these, so any field that one doesn't name has to stay as it was, even a field that's added
// later.
part of cohort

pub spec fn Cohort.after_count(self, counted: Count) -> Cohort { Cohort { ..self, counted } }

pub spec fn Cohort.after_weighing(self, weight: FishWeight) -> Cohort { Cohort { ..self, weight } }

// Deaths and culls come off both counts, so only a write-off explains missing fish.
pub spec fn Cohort.after_losses(self, losses: Losses, date: time.Date) -> Cohort {
  Cohort {
    ..self,
    live: @live - losses.deaths - losses.culls - losses.written_off,
    counted: @counted - losses.deaths - losses.culls,
    dead: @dead + losses.deaths + losses.written_off,
    culled: @culled + losses.culls,
    losses_date: date,
  }
}

pub spec fn Cohort.after_finding(self, fish: Int) -> Cohort {
  Cohort { ..self, start: @start + fish, found: @found + fish, live: @live + fish }
}

pub spec fn Cohort.after_passing_on(self, fish: Int) -> Cohort {
  Cohort { ..self, live: @live - fish, counted: @counted - fish, passed: @passed + fish }
}

pub spec fn Cohort.after_shipping(self, fish: Int) -> Cohort {
  Cohort { ..self, live: @live - fish, counted: @counted - fish, shipped: @shipped + fish }
}
