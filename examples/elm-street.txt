Closing of 12 Elm Street on 2027-06-15

Buyer's statement: Bo Rivera                       Debit      Credit
  Sale price                                  425,000.00
  Deposit                                                  10,000.00
  Loan from First Bank                                    340,000.00
  Property tax, 2027-01-01 to 2027-06-14                    2,802.74
  Association dues, 2027-06-15 to 2027-06-30       80.00
  Origination fee                               3,400.00
  Title policy                                  2,200.00
  Escrow fee                                      450.00
  Seller's contribution                                     6,050.00
Totals                                        431,130.00  358,852.74
Buyer brings                                               72,277.26

Seller's statement: Sam Okafor                     Debit      Credit
  Sale price                                              425,000.00
  Payoff to Harbor Mortgage                   212,450.18
  Interest to Harbor Mortgage, 16 days            395.84
  Property tax, 2027-01-01 to 2027-06-14        2,802.74
  Association dues, 2027-06-15 to 2027-06-30                   80.00
  Commission                                   21,250.00
  Escrow fee                                      450.00
  County transfer tax                             467.50
  Seller's contribution                         6,050.00
Totals                                        243,866.26  425,080.00
Seller receives                               181,213.74

Money in
  Escrow account   10,000.00  Deposit
  First Bank      340,000.00  Loan from First Bank
  Bo Rivera        72,277.26  Cash from buyer
Total             422,277.26

Payees
  Harbor Mortgage  212,846.02  Payoff to Harbor Mortgage; Interest to Harbor Mortgage, 16 days
  First Bank         3,400.00  Origination fee
  Oak Realty        21,250.00  Commission
  Lake Title         3,100.00  Title policy; Escrow fee
  County Recorder      467.50  County transfer tax
  Sam Okafor       181,213.74  Cash to seller
Total              422,277.26

Property tax: 6,200.00, divided by actual days
  Seller  2027-01-01 to 2027-06-14  165 days  2,802.74
  Buyer   2027-06-15 to 2027-12-31  200 days  3,397.26
  The buyer pays this bill outside the closing

Association dues: 450.00, divided by a 360-day year
  Seller  2027-04-01 to 2027-06-14  74 days  370.00
  Buyer   2027-06-15 to 2027-06-30  16 days   80.00
  The seller pays this bill outside the closing

Seller's contribution
  Offered                          8,000.00
  Cap                             25,500.00
  Costs that it may cover          6,050.00
  Credited to the buyer            6,050.00
  Unused, and kept by the seller   1,950.00
