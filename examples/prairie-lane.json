{
  "property": "8 Prairie Lane",
  "buyer": "Bo Rivera",
  "seller": "Sam Okafor",
  "closing_date": "2027-06-15",
  "price": 300000,
  "loans": [
    {"lender": "Prairie Bank", "amount": 240000, "fees": [
      {"label": "Points", "payee": "Prairie Bank", "kind": "loan", "paid_by": "buyer",
       "charge": {"percent": 1}},
      {"label": "Appraisal", "payee": "Valley Appraisal", "kind": "loan", "paid_by": "buyer",
       "charge": {"flat": 600}, "paid_before": "buyer"}
    ]}
  ],
  "fees": [
    {"label": "Title", "payee": "Lake Title", "kind": "title", "paid_by": {"seller_percent": 25},
     "charge": {"flat": 2000}, "paid_before": "seller"},
    {"label": "Commission", "payee": "Oak Realty", "kind": "commission", "paid_by": "seller",
     "charge": {"percent": 1}}
  ],
  "seller_contribution": {
    "amount": {"flat": 2000}, "covers": ["loan", "title"], "cap": {"percent": 1}
  },
  "credits": [
    {"label": "Agent's rebate", "from": {"agent": "Oak Realty"}, "amount": {"flat": 1000},
     "covers": ["loan", "title"]},
    {"label": "Repair credit", "from": "seller", "amount": {"flat": 600},
     "covers": ["loan", "title"]},
    {"label": "Lender's credit", "from": {"lender": "Prairie Bank"}, "amount": {"percent": 0.5},
     "covers": ["loan"]}
  ]
}
