// Why a request was rejected. The client gets "ERR" and the case's name, and nothing is changed.
pub type Rejection =
  // These three also close the connection.
  | bad_login
  | too_many_logins
  | unknown_command

  | forbidden      // Only the plant may do that.
  | bad_arguments  // The command has too many words, too few, or one that it doesn't know.
  | bad_name
  | bad_time
  | bad_temperature
  | bad_strength
  | bad_gap
  | bad_curve
  | bad_sensors
  | bad_span        // A span ends before it begins.
  | bad_spare       // A sensor is given as its own spare.
  | needs_strength  // A call gives a temperature alone.
  | no_such_mix
  | no_such_girder
  | no_such_sensor
  | no_such_call
  | name_taken     // An open call, or a different mix or girder, already has that name.
  | beyond_curve   // A call asks for more strength than the mix's curve ever gives.
  | in_the_future  // Every reading is dated later than the server's clock allows.
  | too_many_readings
  | too_many_strikes
  | too_many_calls
