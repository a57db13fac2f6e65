Closing of 8 Prairie Lane on 2027-06-15

Buyer's statement: Bo Rivera       Debit      Credit
  Sale price                  300,000.00
  Loan from Prairie Bank                  240,000.00
  Points                        2,400.00
  Title                         1,500.00
  Seller's contribution                     2,000.00
  Agent's rebate                              400.00
  Repair credit                               600.00
  Lender's credit                           1,200.00
Totals                        303,900.00  244,200.00
Buyer brings                               59,700.00

Seller's statement: Sam Okafor       Debit      Credit
  Sale price                                300,000.00
  Title                                       1,500.00
  Commission                      3,000.00
  Seller's contribution           2,000.00
  Repair credit                     600.00
Totals                            5,600.00  301,500.00
Seller receives                 295,900.00

Money in
  Prairie Bank  241,200.00  Loan from Prairie Bank; Lender's credit
  Bo Rivera      59,700.00  Cash from buyer
Total           300,900.00

Payees
  Prairie Bank    2,400.00  Points
  Oak Realty      2,600.00  Commission; Less Agent's rebate
  Sam Okafor    295,900.00  Cash to seller
Total           300,900.00

Seller's contribution
  Offered                         2,000.00
  Cap                             3,000.00
  Costs that it may cover         3,300.00
  Credited to the buyer           2,000.00
  Unused, and kept by the seller      0.00

Credits
                   From                    Offered  Credited  Unused  Limited by
  Agent's rebate   Oak Realty (agent)     1,000.00    400.00  600.00  cap
  Repair credit    The seller               600.00    600.00    0.00
  Lender's credit  Prairie Bank (lender)  1,200.00  1,200.00    0.00

Paid before the closing
  Appraisal    600.00  Paid by the buyer to Valley Appraisal
  Title      2,000.00  Paid by the seller to Lake Title
