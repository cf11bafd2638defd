// A small site that the tests share.
import time
import ./site { Site }
import ./units { Minute, minute_of }

pub const site_json = """
  \{"unit": "C", "latitude": 45, "longitude": 0, "orchards": [
    \{"name": "Home", "drive_minutes": 5, "blocks": [
      \{"name": "Hollow", "tolerates": -2, "also_count": [-4, 0],
       "sensors": ["h1", "h2"], "pole": "hp", "minutes_to_fan": 4},
      \{"name": "Bench", "tolerates": -2, "sensors": ["b1"]}]},
    \{"name": "Far", "drive_minutes": 20, "blocks": [
      \{"name": "Ridge", "tolerates": -1,
       "sensors": ["r1"], "pole": "rp", "minutes_to_fan": 6}]}]}
  """

pub fn small_site() -> Site {
  Site.parse(site_json) catch e { panic("{e.reason}") }
}

pub fn utc(timestamp: Str) -> Minute { minute_of(time.parse(timestamp) else panic("not a time")) }
