// The goods and bids that a caller gives, and what makes them acceptable.

pub data Good { name: Text, quantity: Int }

pub data Bid {
  name: Text,

  // What the whole bundle is worth to the bidder, in any whole unit, such as cents or points.
  value: Int,

  // The name of each good, and how many are wanted. If a good is named twice, the amounts add up.
  bundle: List<(Text, Int)>,

  // Bids with the same label are alternatives, and at most one of them wins.
  one_of: Text? = none,
}

pub type InputError =
  | repeated_good(Text)
  | negative_quantity(Text)
  | repeated_bid(Text)
  | negative_value(Text)
  | unknown_good(bid: Text, good: Text)
  | negative_amount(bid: Text, good: Text)
  | values_too_large

InputError is Shown {
  fn text(self) -> Text {
    match self {
      :repeated_good(good) => "two goods are named '{good}'"
      :negative_quantity(good) => "the quantity of '{good}' is negative"
      :repeated_bid(bid) => "two bids are named '{bid}'"
      :negative_value(bid) => "the value of bid '{bid}' is negative"
      :unknown_good(bid, good) => "bid '{bid}' asks for '{good}', which isn't one of the goods"
      :negative_amount(bid, good) => "bid '{bid}' asks for a negative amount of '{good}'"
      :values_too_large => "the bids' values add up to more than {Int.max_value()}"
    }
  }
}

pub fn validate(goods: [Good], bids: [Bid]) fails InputError {
  claim succeeds == (are_valid_goods(goods) and are_valid_bids(bids, goods))

  var good_names = Set<Text>()
  for at, good in goods {
    invariant are_valid_goods(goods[..at])
    invariant every name: Text { good_names.has(name) == has_good(goods[..at], name) }

    if not good_names.add(good.name) { fail :repeated_good(good.name) }
    if good.quantity < 0 { fail :negative_quantity(good.name) }
  }

  var bid_names = Set<Text>(), total = 0
  for at, bid in bids {
    invariant are_valid_bids(bids[..at], goods) and total == bids[..at].sum(each => each.value)
    invariant every name: Text {
      bid_names.has(name) == any i in 0..at { bids[i].name == name }
    }

    // A bid that was entered twice by mistake could otherwise win twice.
    if not bid_names.add(bid.name) { fail :repeated_bid(bid.name) }
    if bid.value < 0 { fail :negative_value(bid.name) }
    total = total.checked_add(bid.value) else fail :values_too_large

    for line, (good, amount) in bid.bundle {
      invariant is_valid_bundle(bid.bundle[..line], goods)

      if not good_names.has(good) { fail :unknown_good(bid.name, good) }
      if amount < 0 { fail :negative_amount(bid.name, good) }
    }
  }
}

pub spec fn are_valid_goods(goods: [Good]) -> Bool {
  every i, good in goods {
    good.quantity >= 0 and every j in 0..i { goods[j].name != good.name }
  }
}

pub spec fn are_valid_bids(bids: [Bid], goods: [Good]) -> Bool {
  (every bid in bids { bid.value >= 0 and is_valid_bundle(bid.bundle, goods) })
    and (every i, bid in bids {
      every j in 0..i { bids[j].name != bid.name }
    })
    and bids.sum(bid => bid.value) <= Int.max_value()
}

pub spec fn is_valid_bundle(bundle: [(Text, Int)], goods: [Good]) -> Bool {
  every line in bundle { has_good(goods, line.0) and line.1 >= 0 }
}

spec fn has_good(goods: [Good], name: Text) -> Bool {
  any good in goods { good.name == name }
}

pub spec fn amount_of(bundle: [(Text, Int)], good: Text) -> Int {
  bundle.sum(line => if line.0 == good { line.1 } else { 0 })
}
