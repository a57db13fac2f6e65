// Checks and wires, gathered so that each name has one.
import unicode
import ./money { Amount }
import ./names { Name, if_named }

// One check or wire, with the labels of the items that it pays for.
pub data Payment { name: Name, amount: Amount, purposes: List<Text> }

pub spec fn total(payments: [Payment]) -> Int { payments.sum(payment => payment.amount.units) }

pub spec fn total_named(payments: [Payment], key: Str) -> Int {
  payments.sum(payment => if_named(payment.name, key, payment.amount.units))
}

// One payment for each name, under the first spelling that had money in it, and in that order.
pub type Payments { by_key: Map<Text, Payment> }
  claim every key, payment in @by_key { key == unicode.name_key(payment.name) }
  claim every key: Text { total_named(@by_key.values(), key) == cents_in(@by_key, key) }

spec fn cents_in(by_key: Map<Text, Payment>, key: Text) -> Int {
  (by_key.get(key)?.amount else 0).units
}

pub spec fn Payments.cents_for(self, key: Text) -> Int { cents_in(@by_key, key) }

pub spec fn Payments.total(self) -> Int { total(@by_key.values()) }

pub fn Payments.new() -> Payments {
  claim result.total() == 0 and every key: Text { result.cents_for(key) == 0 }

  Payments { by_key: Map() }
}

// The caller passes the name's key too, since it's slow to work out and they may need it again.
pub fn Payments.add(edit self, key: Text, name: Name, amount: Amount, purpose: Str) {
  proved require key == unicode.name_key(name), @cents_for(key) + amount.units <= Int.max_value()
  claim never panics
  claim @total() == (old self).total() + amount.units
  claim every other: Text {
    @cents_for(other) == (old self).cents_for(other) + if other == key { amount.units } else { 0 }
  }

  if amount == 0 { return }
  edit payment = @by_key.get_or_insert_by(key, () => Payment { name, amount: 0, purposes: [] })
  payment.amount += amount
  payment.add_purpose(purpose)
}

// Takes an item off the payment whose name has this key, as far as that goes. Returns how much.
pub fn Payments.deduct(edit self, key: Text, amount: Amount, label: Str) -> Amount {
  claim never panics
  claim result.units == min(amount.units, (old self).cents_for(key))
  claim @total() == (old self).total() - result.units
  claim every other: Text {
    @cents_for(other) == (old self).cents_for(other) - if other == key { result.units } else { 0 }
  }

  edit payment = @by_key.get(key) else return 0
  deducted = min(amount, payment.amount)
  payment.amount -= deducted
  if deducted > 0 { payment.add_purpose("Less {label}") }
  deducted
}

// Leaves out those that have come to nothing.
pub fn Payments.into_list(take self) -> List<Payment> {
  claim total(result) == (old self).total()
  claim every key: Text { total_named(result, key) == (old self).cents_for(key) }
  claim every payment in result {
    payment.amount.units == (old self).cents_for(unicode.name_key(payment.name))
  }

  var listed = List<Payment>()
  for _, payment in take @by_key { listed.push(payment) }
  prove listed == (old @by_key).values()
  listed.retain(payment => payment.amount > 0)
  listed
}

// The two parts of a split fee are one purpose.
fn Payment.add_purpose(edit self, purpose: Str) {
  if @purposes.last() != purpose { @purposes.push(purpose) }
}
