// How far inside the instrument's limits the sessions are planned. These are all in degrees.
import ./calibrators
import ./instrument

// Sessions keep a tenth of a degree in hand. That's several times the error of sky.stet.
pub const margin = 0.1
pub const planning_limit = instrument.elevation_limit + margin
pub const planning_clearance = instrument.sun_clearance + margin

// A calibrator needs more, since it may not be just where it's listed.
pub const calibrator_limit = planning_limit + calibrators.position_error
pub const calibrator_clearance = planning_clearance + calibrators.position_error

// The Sun moves this far at most between a target's peak and either end of its pass.
pub const sun_drift = 0.5
