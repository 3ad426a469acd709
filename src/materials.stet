// What walls are made of. Conductivities are typical values, in watts per meter and kelvin.
// Air's is that of still air. A cavity passes far more, as `air_space_conductivity` says.

pub table Material | conductivity: F64 | is_insulation: Bool {
  drywall          | 0.25              | false
  plaster          | 0.57              | false
  wood             | 0.13              | false
  plywood          | 0.13              | false
  stucco           | 0.8               | false
  tile             | 1.3               | false
  brick            | 0.77              | false
  concrete         | 1.7               | false
  stone            | 2.3               | false
  air              | 0.025             | false
  fiberglass       | 0.04              | true
  mineral_wool     | 0.036             | true
  cellulose        | 0.039             | true
  polystyrene      | 0.034             | true
  polyurethane     | 0.025             | true
}

pub type Framing = wood | steel

pub const wood_stud_conductivity = 0.13

// A steel stud is a thin channel, so it passes heat alongside whatever it stands in. It adds what a
// 0.8 mm web passes, spread over a stud that's 38 mm wide.
pub fn steel_stud_conductivity(surrounding: F64) -> F64 { surrounding + 1.05 }

pub const pipe_conductivity = 380.0     // Copper.
pub const lagging_conductivity = 0.035  // Foam.
pub const cable_conductivity = 0.19     // The PVC around the wires.

const copper_ohm_mm2_per_meter = 0.0172

// Returns the conductivity of a solid that would pass as much heat as a closed air space this
// deep. As in ISO 6946, heat crosses by radiation, and by the greater of conduction and convection.
pub fn air_space_conductivity(depth_meters: F64) -> F64 {
  (convection, radiation) = (1.25 * depth_meters, 4.2 * depth_meters)
  max(Material.air.conductivity, convection) + radiation
}

// The current goes out along one copper wire and comes back along another.
pub fn cable_watts_per_meter(amps: F64, wire_mm2: F64) -> F64 {
  2.0 * amps * amps * copper_ohm_mm2_per_meter / wire_mm2
}

// ISO 6946 lists the resistance of these two air spaces.
expect (0.005 / air_space_conductivity(0.005)).to_fixed(2) == "0.11"
expect (0.1 / air_space_conductivity(0.1)).to_fixed(2) == "0.18"

expect cable_watts_per_meter(16.0, 2.5).to_fixed(2) == "3.52"
