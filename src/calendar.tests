fn monday_of(moment: Str, time_zone: Str) -> Text {
  "{week_of(time.parse(moment) else panic("not a moment"), time_zone)}"
}

expect monday_of("2027-03-07T23:59:59Z", "UTC") == "2027-03-01"
expect monday_of("2027-03-08T00:00:00Z", "UTC") == "2027-03-08"
expect monday_of("2027-01-01T12:00:00Z", "UTC") == "2026-12-28"
expect monday_of("2027-03-08T04:59:59Z", "America/New_York") == "2027-03-01"

// London's clocks went forward that Sunday morning.
expect monday_of("2027-03-28T22:59:59Z", "Europe/London") == "2027-03-22"
expect monday_of("2027-03-28T23:00:00Z", "Europe/London") == "2027-03-29"
