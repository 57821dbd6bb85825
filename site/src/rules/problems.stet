// What can keep a search from being complete. An agreement has countries, outlets and dates too,
// and gets the same advice about them.
pub table Problem | advice: Str {
  no_length       | "Say how many whole seconds you need, from 1 up."
  no_country      | "Choose at least one country."
  no_outlet       | "Choose at least one outlet."
  short_year      | "Give the year in full, from 1900 on."
  no_date         | "Give both a first day and a last day."
  backward_dates  | "The last day can’t come before the first."
}
