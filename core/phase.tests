import ./market { Need, Offer }

fn two_offers_for(supply: List<Int>) -> Market {
  offers = List.filled_by(2, position => {
    Offer { position, value: 1, set: position, needs: [Need { good: 0, amount: 3 }] }
  })

  Market { supply, offers }
}

test "a search branches for as long as its table takes, then pays for it, and then fills it in" {
  // The table has two rows of five.
  market = two_offers_for([4])
  expect Phase.after(each(0, 9), market) == :branching
  expect Phase.after(each(10, 19), market) == :paying_for_table(5)
  expect Phase.after(each(20, 24), market) == :filling_table
}

test "a search of two goods only ever branches" {
  expect Phase.after(Int.max_value(), two_offers_for([4, 4])) == :branching
}
