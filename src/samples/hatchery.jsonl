{"date":"2027-01-07","action":{"add_tank":{"label":"Raceway 1","liters":12000,"limit":35}}}
{"date":"2027-01-07","action":{"stock":{"label":"Steelhead 26","count":25000,"grams":12.500,"tank":"Raceway 1"}}}
{"date":"2027-01-07","action":{"add_tank":{"label":"Étang","liters":2000,"limit":40}}}
{"date":"2027-01-07","action":{"add_tank":{"label":"Old","liters":5,"limit":5}}}
{"date":"2027-01-07","action":{"retire":"Old"}}
{"date":"2027-01-07","action":{"weigh":{"cohort":"Steelhead 26","grams":13.000}}}
{"date":"2027-01-07","action":{"count":{"cohort":"Steelhead 26","counted":24980}}}
{"date":"2027-01-07","action":{"lose":{"cohort":"Steelhead 26","losses":{"deaths":35,"culls":5,"written_off":15}}}}
{"date":"2027-01-07","action":{"split":{"cohort":"Steelhead 26","children":[{"label":"Small","count":4000,"grams":8.250,"tank":"Raceway 1"},{"label":"Large","count":1000,"grams":20.000,"tank":"étang"}],"rest_grams":13.500}}}
{"date":"2027-01-07","action":{"move":{"cohort":"Small","to":"Étang"}}}
