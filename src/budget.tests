// A small day never comes near the end of this.
pub fn whole_budget(today: Day) -> Budget { Budget.open_ended(allowance(today)) }
