fn today_at(moment: Str) -> Text {
  "{today(time.parse(moment) else panic("that isn't a time"))}"
}

// Midnight in Finland is at 22:00 UTC in winter, and at 21:00 in summer.
test today_at {
  "2027-12-31T21:59:59Z" => "2027-12-31"
  "2027-12-31T22:00:00Z" => "2028-01-01"
  "2027-06-30T20:59:59Z" => "2027-06-30"
  "2027-06-30T21:00:00Z" => "2027-07-01"
}
