import ./fixtures/nights { utc }
import ./fixtures/sites { small_site }
import ./site { Latitude, Longitude }

fn night_at(latitude: Latitude, longitude: Longitude, minute: Minute) -> Night {
  Night.containing(Site { ..small_site(), latitude, longitude }, minute)
}

fn is_near(minute: Minute, timestamp: Str) -> Bool { (minute - utc(timestamp)).abs() <= 3 }

test "London at midsummer" {
  night = night_at(51.51, -0.13, utc("2027-06-21T23:00:00Z"))
  expect is_near(night.sunset, "2027-06-21T21:21:00+01:00")
  expect is_near(night.sunrise, "2027-06-22T04:43:00+01:00")
}

test "Seattle at the equinox, where the evening is already tomorrow in UTC" {
  night = night_at(47.61, -122.33, utc("2027-03-21T02:00:00-07:00"))
  expect is_near(night.sunset, "2027-03-20T19:22:00-07:00")
  expect is_near(night.sunrise, "2027-03-21T07:10:00-07:00")
  expect "{night.date()}" == "2027-03-20"
}

test "Sydney in its winter" {
  night = night_at(-33.87, 151.21, utc("2027-06-21T23:00:00+10:00"))
  expect is_near(night.sunset, "2027-06-21T16:54:00+10:00")
  expect is_near(night.sunrise, "2027-06-22T07:00:00+10:00")
  expect "{night.date()}" == "2027-06-21"
}

test "every site has a sunset and then a sunrise" (
  latitude: Latitude,
  longitude: Longitude,
  minute: u32,
) {
  night = night_at(latitude, longitude, minute)
  expect night.start < night.sunset < night.sunrise < night.coldest() < night.end()
  expect night_at(latitude, longitude, night.end() - 1) == night
}

test "so do the farthest sites, all year" {
  night = night_at(each(-65.0, 65.0), 0.0, utc("2027-01-01T00:00:00Z") + each(0..365) * 1440)
  expect night.start < night.sunset < night.sunrise < night.coldest() < night.end()
}
