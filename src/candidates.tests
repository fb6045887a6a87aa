// Returns what the search with all remedies finds by itself.
pub fn with_all_remedies(today: Day) -> Candidates {
  var searches = Searches { allowance: budget.allowance(today) }
  searches.search(today, :all)
  searches.found
}
