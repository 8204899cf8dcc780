expect clock(2599) == "1:04"
expect wheel(-2) == "20° to port"
expect wind(Vector(4.0, 4.0)) == "11 kn from NW"
expect current(Vector(-0.5, 0.0)) == "1.0 kn to W"

const five_meters = Lead { cleat: Vector {}, bollard: Vector(3.0, -4.0) }

expect line_state(:in_hand(4.9), five_meters) == "In hand, pulling 15 kg"
expect line_state(:fast(4.9), five_meters) == "Fast, pulling 143 kg"
expect line_state(:fast(6.2), five_meters) == "Fast, 1.2 m slack"
expect line_state(:fast(6.5), five_meters, needs_shortening: true) == "Fast, too slack (1.5 m)"

expect line_state(:fast(6.01), five_meters, needs_shortening: true) == "Fast, too slack (1.1 m)"
