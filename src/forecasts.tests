import ./model
import ./samples { DrawnField, DrawnMinute }

fn compare(field: Network, corrected: Int) {
  model.check_forecast(field, corrected, json.encode(forecast(field, Time { minute: corrected })))
}

test "a forecast is what the model finds in eight years" (
  field: DrawnField,
  corrected: DrawnMinute,
) {
  set_time_limit(120s)
  compare(field.field(), corrected.minute())
}
