import time

fn moved(ra: F64, dec: F64, pm_ra: F64, pm_dec: F64, years: F64) -> Text {
  position = Listing { ra, dec, pm_ra, pm_dec }.position_after(years)
  "{degrees_text(position.ra)} {degrees_text(position.dec)}"
}

fn date(text: Str) -> time.Date { time.Date.read(text) else panic("that's a date") }

test "years are Julian, and count from noon on the first day of 2000" {
  expect years_between(2000.0, date("2000-01-01")) == -0.5 / 365.25
  expect years_between(2016.0, date("2026-01-01")) == 10.0
  expect years_between(2036.0, date("2026-01-01")) == -10.0
}

test "a star with no motion stays where it is" (position: Position, years: i16) {
  (ra, dec) = (F64(position.ra) / 1e7, F64(position.dec) / 1e7)
  expect Listing { ra, dec, pm_ra: 0.0, pm_dec: 0.0 }.position_after(F64(years)) == position
}

test "a star moves north and east by its listed motion" {
  expect moved(10.0, 20.0, 0.0, 3600.0, 10.0) == "10 20.01"
  expect moved(10.0, 20.0, 0.0, 3600.0, -10.0) == "10 19.99"
  expect moved(10.0, 0.0, 3600.0, 0.0, 10.0) == "10.01 0"

  // A degree of right ascension is half as long here.
  expect moved(10.0, 60.0, 360.0, 0.0, 10.0) == "10.002 60"
}

test "a star crosses a right ascension of 0, and either pole" {
  expect moved(359.995, 0.0, 3600.0, 0.0, 10.0) == "0.005 0"
  expect moved(0.005, 0.0, -3600.0, 0.0, 10.0) == "359.995 0"
  expect moved(360.0, 0.0, 0.0, 0.0, 0.0) == "0 0"
  expect moved(30.0, 89.996, 0.0, 3600.0, 10.0) == "210 89.994"
  expect moved(30.0, -89.996, 0.0, -3600.0, 10.0) == "210 -89.994"
  expect moved(30.0, 90.0, 3600.0, 0.0, 10.0) == "120 89.99"
}

test "Barnard's Star gets from its place in Hipparcos to within half an arcsecond of Gaia's" {
  hipparcos = Listing { ra: 269.45402305, dec: 4.66828815, pm_ra: -797.84, pm_dec: 10326.93 }
  position = hipparcos.position_after(2016.0 - 1991.25)
  expect (position.ra - 2_694_485_025).abs() < 1389 and (position.dec - 47_394_201).abs() < 1389
}
