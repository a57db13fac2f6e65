{
  "property": "12 Elm Street",
  "buyer": "Bo Rivera",
  "seller": "Sam Okafor",
  "closing_date": "2027-06-15",
  "price": 425000,
  "deposits": [{"amount": 10000}],
  "loans": [
    {"lender": "First Bank", "amount": 340000, "fees": [
      {"label": "Origination fee", "payee": "First Bank", "kind": "loan", "paid_by": "buyer",
       "charge": {"percent": 1}}
    ]}
  ],
  "payoffs": [
    {"payee": "Harbor Mortgage", "balance": 212450.18,
     "interest": {"good_through": "2027-05-31", "per_day": 24.74, "days_to_arrive": 1}}
  ],
  "bills": [
    {"label": "Property tax", "amount": 6200, "paid_by": "buyer",
     "period": {"first": "2027-01-01", "last": "2027-12-31"}},
    {"label": "Association dues", "amount": 450, "paid_by": "seller", "day_count": "360",
     "period": {"first": "2027-04-01", "last": "2027-06-30"}}
  ],
  "fees": [
    {"label": "Commission", "payee": "Oak Realty", "kind": "commission", "paid_by": "seller",
     "charge": {"percent": 5}},
    {"label": "Title policy", "payee": "Lake Title", "kind": "title", "paid_by": "buyer",
     "charge": {"scale": {"per": 1000, "round_up": true, "minimum": 100,
       "brackets": [{"rate": 5.75}, {"from": 100000, "rate": 5}]}}},
    {"label": "Escrow fee", "payee": "Lake Title", "kind": "title",
     "paid_by": {"seller_percent": 50}, "charge": {"flat": 900}}
  ],
  "transfer_taxes": [
    {"label": "County transfer tax", "payee": "County Recorder", "paid_by": "seller",
     "charge": {"scale": {"per": 500, "round_up": true, "brackets": [{"rate": 0.55}]}}}
  ],
  "seller_contribution": {
    "amount": {"flat": 8000}, "covers": ["loan", "title"], "cap": {"percent": 6}
  }
}
