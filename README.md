# bundles

A Stet package that picks the most valuable all-or-nothing bids on bundles of limited goods, and
works out what each winner costs the others.
