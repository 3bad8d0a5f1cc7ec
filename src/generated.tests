// Runs the command on the model's voyages, and checks all that it prints.
import server/scenarios { run_command, write_file }
import ./audit
import ./main { with_sample }
import ./model

fn report_on(drawn: model.Voyage) -> Text {
  write_file("terms", drawn.terms_json())
  write_file("events", drawn.events_csv())
  outcome = run_command("terms events")
  expect outcome.stderr == "" and outcome.exit_code == 0
  outcome.stdout
}

fn check_against_model(drawn: model.Voyage) {
  with_sample(() => {
    printed = report_on(drawn)
    (by_old, by_new) = (drawn.by_old(), drawn.by_new())
    audit.check_heading(printed, drawn)
    audit.check_statement(printed, "OLD COUNTER", drawn, by_old)
    audit.check_statement(printed, "NEW COUNTER", drawn, by_new)
    audit.check_disagreements(printed, drawn, by_old, by_new)
  })
}

test "every printed line matches a model that goes a minute at a time" (drawn: model.Voyage)
    with scenarios {
  check_against_model(drawn)
}

test "voyages whose events fall on the hour, and so often tie, match the model" (
  drawn: model.Voyage,
) with scenarios {
  check_against_model(drawn.on_the_hour())
}

test "busy voyages match the model, in each season and from each port" with scenarios {
  set_time_limit(120s)
  check_against_model(
    model.busy_voyage(each(model.Season.all), each(model.Harbour.all), each(model.Sharing.all))
  )
}

test "long voyages with many stoppages match the model" with scenarios {
  set_time_limit(120s)
  first = each(model.Harbour.volos, model.Harbour.limassol)
  voyage = model.long_voyage(each(model.Season.all), first, each(model.Sharing.all))
  check_against_model(voyage.on_the_hour())
}

test "busy voyages with working weeks match the model" with scenarios {
  set_time_limit(120s)
  check_against_model(
    model.working_voyage(each(model.Season.all), each(model.Harbour.all), each(model.Sharing.all))
  )
}

test "busy voyages with shifts match the model" with scenarios {
  set_time_limit(120s)
  check_against_model(
    model.shifting_voyage(each(model.Season.all), each(model.Harbour.all), each(model.Sharing.all))
  )
}

fn check_agreement(drawn: model.Voyage) {
  with_sample(() => {
    expect report_on(drawn.without_overlaps()).count("The counters agree.") == drawn.stays.size
  })
}

test "the counters agree when no stoppages overlap" (drawn: model.Voyage) with scenarios {
  check_agreement(each(drawn, drawn.on_the_hour()))
}

test "the counters agree on long voyages, with each stoppage that overlaps left out"
    with scenarios {
  check_agreement(
    model.long_voyage(each(model.Season.all), each(model.Harbour.all), each(model.Sharing.all))
  )
}
