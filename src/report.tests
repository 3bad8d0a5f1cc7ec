import ./counting { HatchCount }
import ./helpers { sample_terms }

fn span_with(hatches: HatchCount, hatch_minutes: Int) -> Text {
  span(hatch_minutes, Terms { ..terms.read(sample_terms), hatches })
}

test span_with {
  7, 0      => "-"
  7, 1      => "0:00:09"
  7, 2      => "0:00:17"
  7, 419    => "0:59:51"
  8, 1      => "0:00:08"
  8, -1     => "-0:00:08"
  100, 1    => "0:00:01"
  100, 5999 => "0:59:59"
  1, 6001   => "100:01:00"
}

test "an hour is shown as an hour, however many hatches there are" {
  for hatches in 1..=100 { expect span_with(hatches, 60 * hatches) == "1:00:00" }
}

test "the pool of 360,000 ports that are each allowed the longest period is shown" {
  expect span_with(100, 360_000 * (1 << 32) * 100) == "25769803776000:00:00"
}

test "a name can't add a line to the report" {
  forged = Terms { ..terms.read(sample_terms), vessel: "MV\nForged", currency: "US\nD" }
  expect heading(forged).lines().size == 2

  port = terms.Port { ..forged.ports[0], name: "Volos\nForged" }
  expect port_heading(LoggedCall { port, times: Map.of_pairs([(:arrived, 0)]) }).lines().size == 1
}
