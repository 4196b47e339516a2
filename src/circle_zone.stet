// The circle's time zone, which decides the year that a challenge counts in.
import settings
import tzdata
import zone { Zone }

pub data CircleZone { name: Text, zone: Zone }

// This doesn't go by the machine's own zone, or moving the server could change who won a year.
pub fn from_settings() -> CircleZone {
  name = "{settings.text("TIME_ZONE") else "UTC"}"
  zone = tzdata.load(name) else fail settings.invalid(
    "TIME_ZONE",
    "there's no time zone named {name}. Use a name such as America/New_York",
  )

  CircleZone { name, zone }
}

// The one that the server was started with.
pub fn current() -> Frozen<CircleZone> { settings.Given<CircleZone>.get() }
