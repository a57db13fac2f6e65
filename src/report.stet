// Lays a settlement out as text, for people to read.
import unicode
import ./bills { Proration, Share }
import ./closing { Settlement }
import ./contribution { Contribution }
import ./costs { PaidFee }
import ./credits { Grant }
import ./money { Usd }
import ./payments { Payment }
import ./statements { Statement }

pub fn text(settlement: Settlement) -> Text {
  var sections: List<Text> = [
    heading("Closing of {settlement.property} on {settlement.closing_date}"),
    statement_section("Buyer", settlement.buyer),
    statement_section("Seller", settlement.seller),
    payments_section("Money in", settlement.receipts),
    payments_section("Payees", settlement.payees),
  ]
  for proration in settlement.prorations { sections.push(proration_section(proration)) }
  if settlement.seller_contribution is some(contribution) {
    sections.push(contribution_section(contribution))
  }

  if not settlement.credits.is_empty() { sections.push(credits_section(settlement.credits)) }
  if not settlement.paid_before.is_empty() {
    sections.push(paid_before_section(settlement.paid_before))
  }

  sections.join("\n")
}

fn statement_section(role: Str, statement: Statement) -> Text {
  var rows: List<List<Text>> = [["{role}'s statement: {statement.name}", "Debit", "Credit"]]
  for line in statement.lines {
    rows.push(["  {line.label}", dollars_or_blank(line.debit), dollars_or_blank(line.credit)])
  }

  rows.push(["Totals", dollars(statement.debits), dollars(statement.credits)])

  // The cash goes in the column that it brings level with the other.
  if statement.brings > 0 {
    rows.push(["{role} brings", "", dollars(statement.brings)])
  } else {
    rows.push(["{role} receives", dollars(statement.receives)])
  }

  unicode.format_table(rows, [:left, :right, :right])
}

fn payments_section(title: Str, payments: [Payment]) -> Text {
  var rows = List<List<Text>>()
  for payment in payments {
    rows.push(["  {payment.name}", dollars(payment.amount), payment.purposes.join("; ")])
  }

  rows.push(["Total", dollars(payments.sum(payment => payment.amount))])
  heading(title) + unicode.format_table(rows, [:left, :right])
}

fn proration_section(proration: Proration) -> Text {
  method = match proration.day_count {
    :actual => "actual days"
    :year_365 => "a 365-day year"
    :year_360 => "a 360-day year"
  }

  rows = [share_row("Seller", proration.seller), share_row("Buyer", proration.buyer)]
  payer: Text = match proration.paid_by {
    some(:buyer) => heading("  The buyer pays this bill outside the closing")
    some(:seller) => heading("  The seller pays this bill outside the closing")
    some(:closing_to(payee)) => heading("  The closing pays this bill to {payee}")
    none => ""
  }

  heading("{proration.label}: {dollars(proration.amount)}, divided by {method}")
    + unicode.format_table(rows, [:left, :left, :right, :right])
    + payer
}

fn share_row(role: Str, share: Share) -> List<Text> {
  dates = if share.period is some(period) { "{period.first} to {period.last}" } else { "" }
  ["  {role}", dates, share.days.with_noun("day", "days"), dollars(share.amount)]
}

fn contribution_section(contribution: Contribution) -> Text {
  var rows: List<List<Text>> = [["  Offered", dollars(contribution.offered)]]
  if contribution.cap is some(cap) { rows.push(["  Cap", dollars(cap)]) }
  rows.push(["  Costs that it may cover", dollars(contribution.allowed_costs)])
  rows.push(["  Credited to the buyer", dollars(contribution.credited)])
  rows.push(["  Unused, and kept by the seller", dollars(contribution.unused)])
  heading("Seller's contribution") + unicode.format_table(rows, [:left, :right])
}

fn credits_section(grants: [Grant]) -> Text {
  var rows: List<List<Text>> = [["", "From", "Offered", "Credited", "Unused", "Limited by"]]
  for grant in grants {
    giver: Text = match grant.from {
      :lender(name) => "{name} (lender)"
      :seller => "The seller"
      :agent(name) => "{name} (agent)"
    }

    rows.push([
      "  {grant.label}",
      giver,
      dollars(grant.offered),
      dollars(grant.credited),
      dollars(grant.unused),
      grant.limited_by?.name else "",
    ])
  }

  heading("Credits") + unicode.format_table(rows, [:left, :left, :right, :right, :right])
}

fn paid_before_section(fees: [PaidFee]) -> Text {
  var rows = List<List<Text>>()
  for fee in fees {
    rows.push(["  {fee.label}", dollars(fee.amount), "Paid by the {fee.by} to {fee.payee}"])
  }

  heading("Paid before the closing") + unicode.format_table(rows, [:left, :right])
}

// A table of one cell, so that a name can't add a line or a terminal's escape code.
fn heading(title: Str) -> Text { unicode.format_table([[title]], []) }

fn dollars(amount: Usd) -> Text { amount.text().with_commas() }

fn dollars_or_blank(amount: Usd) -> Text {
  if amount == 0 { "" } else { dollars(amount) }
}
