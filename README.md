# Fish Cohort Tank Ledger
A full-screen board of a hatchery's tanks, and the cohorts of fish in them.
