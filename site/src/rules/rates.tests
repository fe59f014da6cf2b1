import ./fixtures { ann, bo, civic, cy, farm, fiat, flat, home, opening, rav }
import ./model { plain }
import ./terms { Address, Car, Change, Driver }

test "a yearly rate multiplies the vehicle's factors, and adds each driver" {
  expect yearly_rate(opening) == 600_00 + 40_00
  expect yearly_rate(Terms(rav, :full, bo, flat)) == 2770_56 + 180_00  // 740 × 1.8 × 1.3 × 1.6

  // 520 × 1.45 × 0.9 × 1.15
  expect yearly_rate(Terms(fiat, :collision, cy, farm)) == 780_39 + 60_00
  expect yearly_rate(Terms(Car { ..civic, body: :pickup }, :liability, ann, home)) == 720_00
  expect yearly_rate(Terms(Car { ..civic, body: :sports }, :liability, ann, home)) == 1140_00
}

test "every body, cover, age and area is rated as the model rates it" {
  for body in Body.all {
    for cover in Cover.all {
      for age in Age.all {
        for area in Area.all {
          terms =
            Terms(Car { ..civic, body }, cover, Driver { ..ann, age }, Address { ..home, area })
          expect yearly_rate(terms) == plain(terms).rate()
        }
      }
    }
  }
}

test "a driver's age only raises the rate of the vehicles that they mainly drive" {
  listed = Change.add_driver(bo).applied_to(opening)
  expect yearly_rate(listed) == 600_00 + 40_00 + 180_00
  driving = Change.set_driver(civic, "Ann", "Bo").applied_to(listed)
  expect yearly_rate(driving) == 960_00 + 40_00 + 180_00
}

test "the odd cents are spread over the year" {
  // $640 a year is 175.34 cents a day.
  expect List.filled_by(3, day => prorate(640_00, day, day + 1, 365)) == [175, 175, 176]
  expect prorate(640_00, 0, 31, 365) == 54_35
  expect prorate(640_00, 0, 31, 366) == 54_20
}
