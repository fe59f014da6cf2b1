// The made-up rates, and how a yearly rate is shared out over the days of a policy.
import ./terms { Age, Area, Body, Cover, Terms, Vehicle }

pub type Cents = Int
pub type YearLength = Int where 365 <= it <= 366

pub table base_dollars(body: Body) -> Int {
  :compact => 520
  :sedan   => 600
  :suv     => 740
  :pickup  => 680
  :sports  => 1100
}

pub table cover_percent(cover: Cover) -> Int {
  :liability => 100
  :collision => 145
  :full      => 180
}

pub table area_percent(area: Area) -> Int {
  :rural  => 90
  :suburb => 100
  :city   => 130
}

// This applies to the vehicles of which someone is the main driver.
pub table age_percent(age: Age) -> Int {
  :young  => 160
  :adult  => 100
  :senior => 115
}

// Every listed driver adds this, whatever they drive.
pub table driver_dollars(age: Age) -> Int {
  :young  => 180
  :adult  => 40
  :senior => 60
}

// A vehicle's yearly rate, rounded down to the cent.
pub fn vehicle_rate(vehicle: Vehicle, terms: Terms) -> Cents {
  driver = terms.drivers.first_where(it => it.name == vehicle.driver)
    else panic("a vehicle's driver is on the policy")
  factors =
    cover_percent(vehicle.cover) * area_percent(terms.address.area) * age_percent(driver.age)
  base_dollars(vehicle.car.body) * 100 * factors / 1_000_000
}

pub fn driver_rate(age: Age) -> Cents { driver_dollars(age) * 100 }

// What a whole year on these terms would cost.
pub fn yearly_rate(terms: Terms) -> Cents {
  claim result >= 0

  terms.vehicles.sum(vehicle => vehicle_rate(vehicle, terms))
    + terms.drivers.sum(driver => driver_rate(driver.age))
}

// The price of the days in `from..until`, counted from the policy's first day.
//
// Rounding each stretch by itself would move a cent whenever an amendment cut one in two, even
// before its effective date. So what's rounded is the running total from the start of the year,
// which gives each day a price of its own.
pub fn prorate(rate: Cents, from: Int, until: Int, length: YearLength) -> Cents {
  rate * until / length - rate * from / length
}

pub proof fn proration_is_fair(rate: Cents, from: Int, cut: Int, until: Int, length: YearLength) {
  require rate >= 0 and 0 <= from <= cut <= until <= length

  spec price = prorate(rate, from, until, length)

  // Cutting a stretch in two never gains or loses a cent.
  claim prorate(rate, from, cut, length) + prorate(rate, cut, until, length) == price
  claim prorate(rate, 0, length, length) == rate

  // A price is never negative, and is less than a cent from the exact share.
  claim price >= 0
  claim -length < price * length - rate * (until - from) < length
}
