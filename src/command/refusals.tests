// A model that can't be used. src/model.tests has each reason, and bands.tests has shared bands.
import server/scenarios
import ../samples { small_json }
import ./harness { model_of, oploss, refused, three_kinds }

test "a model that can't be used is refused" with scenarios {
  expect oploss(small_json, "year none.json 1 A") == refused("none.json: no such file or folder")
  expect oploss(small_json.replace(`["suit"]`, `["suits"]`), "year model.json 1 A")
    == refused(`model.json: layer "top" excludes "suits", which isn't one of the losses`)
  expect oploss(small_json, "year model.json 1 B")
    == refused(`no program is named "B". The model has "No insurance", "A"`)
}

test "a loss in two sublimits is refused" with scenarios {
  source = model_of(three_kinds, `
    {"name": "Quote", "layers": [
      {"name": "primary", "deductible": 100, "event_limit": 500, "yearly_cap": 1600,
        "sublimits": [
          {"name": "cyber", "losses": ["outages", "breaches"], "yearly_cap": 700},
          {"name": "privacy", "losses": ["breaches"], "yearly_cap": 300}
        ]}
    ]}
    `)

  reason = `sublimit "privacy" of layer "primary" lists "breaches", which is already in "cyber"`
  expect oploss(source, "report model.json") == refused("model.json: {reason}")
}

test "a percent that's written as a fraction is refused" with scenarios {
  source = model_of(three_kinds, `
    {"name": "Quote", "layers": [
      {"name": "primary", "deductible": 100, "event_limit": 500, "yearly_cap": 1600,
        "percent_paid": 0.9}
    ]}
    `)

  reason = `"programs[0].layers[0].percent_paid": must be from 1 to 100`
  expect oploss(source, "report model.json") == refused("model.json: {reason}")
}
