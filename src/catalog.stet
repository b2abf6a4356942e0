// Reads the source catalog, and moves each star to the show's date as it's read.
import time
import ./sheets { Sheet }
import ./sky { Listing }
import ./starlight { Brightness, Star }

// A full turn of the sky each year, in milliarcseconds. The fastest real star moves about 10,400.
const max_motion = 1_296_000_000

// The Julian year of a star's position. These are the same years as a date can have.
pub type Epoch = F64 where 0.0 <= it < 10_000.0, "has to be a year from 0 to 9999"

const default_epoch: Epoch = 2000.0

// The ids and the stars are both in the order of the file's rows.
pub data Catalog { ids: Set<Text>, stars: List<Star> }

// An `epoch` holds for every star. Without one, each row gives its own.
pub fn read(path: Path, date: time.Date, epoch: Epoch?) -> Catalog {
  // Since the total fits, so does every point and every glow.
  claim if succeeds { result.stars.sum(star => star.brightness) <= Int.max_value() }
  claim if succeeds { result.ids.size == result.stars.size > 0 }

  claim before Listing.position_after(_, years) {
    if epoch is some(year) {
      identical(years, sky.years_between(year, date))
    } else {
      last epoch_in(_, _) returned year and identical(years, sky.years_between(year, date))
    }
  }

  var sheet = sheets.open(path)
  (id, ra, dec) = (sheet.column("id"), sheet.column("ra"), sheet.column("dec"))
  (pm_ra, pm_dec) = (sheet.column("pm_ra"), sheet.column("pm_dec"))
  brightness = sheet.column("brightness")
  ref_epoch = if epoch is none { sheet.optional_column("ref_epoch") } else { none }

  var ids = Set<Text>(), stars = List<Star>(), total = 0
  while sheet.next() {
    invariant ids.size == stars.size and total == stars.sum(star => star.brightness)

    if sheet.cell(id).is_empty() { fail sheet.mistake("the id is blank") }
    if not ids.add(sheet.cell(id)) {
      fail sheet.mistake("an earlier star has the id \"{sheet.cell(id)}\"")
    }

    listing = Listing {
      ra: number_in(sheet, ra, 0, 360),
      dec: number_in(sheet, dec, -90, 90),
      pm_ra: motion_in(sheet, pm_ra),
      pm_dec: motion_in(sheet, pm_dec),
    }

    years = sky.years_between(epoch else epoch_in(sheet, ref_epoch), date)
    light = brightness_in(sheet, brightness)
    total = total.checked_add(light)
      else fail sheet.mistake("the total brightness is over {Int.max_value()}")
    stars.push(Star { position: listing.position_after(years), brightness: light })
  }

  // A failed export may leave just the header.
  if stars.is_empty() { fail sheet.file_mistake("there are no stars") }

  Catalog { ids, stars }
}

fn number_in(sheet: Sheet, column: Size, low: Int, high: Int) -> F64 {
  if sheet.cell(column).to_float() is some(number) and F64(low) <= number <= F64(high) {
    return number
  }

  fail sheet.mistake("{sheet.header()[column].trim()} has to be a number from {low} to {high}")
}

// Catalogs leave a motion blank if it hasn't been measured.
fn motion_in(sheet: Sheet, column: Size) -> F64 {
  if sheet.cell(column).is_empty() {
    0.0
  } else {
    number_in(sheet, column, -max_motion, max_motion)
  }
}

fn epoch_in(sheet: Sheet, column: Size?) -> Epoch {
  cell = sheet.cell(column else return default_epoch)
  if cell.is_empty() { return default_epoch }
  if cell.to_float() is some(number) and Epoch.of(number) is some(year) { return year }

  fail sheet.mistake("ref_epoch has to be a year from 0 to 9999, or blank")
}

fn brightness_in(sheet: Sheet, column: Size) -> Brightness {
  if sheet.cell(column).to_int() is some(light) and light >= 0 { return light }

  fail sheet.mistake("brightness has to be a whole number from 0 to {Int.max_value()}")
}
