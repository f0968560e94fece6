// The tests in this folder run the whole command on small files, a subject at a time. These are the
// files and lines that several subjects use.

// One street, with the museum in the middle.
pub const museum_street = """
  place west -200 0
  place gate -100 0
  place cafe -50 0
  place museum 0 0
  place shop 50 0
  place east 200 0
  street west gate cafe museum shop east
  """

pub const short_street = "place a 0 0\nplace b 60 0\nstreet a b\n"
pub const long_street = "place a 0 0\nplace b 200 0\nplace c -200 0\nstreet b a c\n"

pub const passing = "walk g at 10:00 speed 1 route a wait 1h\nwalk v at 10:01 speed 5 route b a b\n"
pub const warning = "notice flood by g at 10:00 home a radius 50 lifetime 1h urgent says Flood"

pub fn offer(n: Int) -> Text {
  "notice o{n} by g at 10:00 home a radius 500 lifetime 1h says Sale"
}
