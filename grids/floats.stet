// A limit of floats that every kind of error has to allow for.

// The smallest float above 0. An error that's smaller still gets this, so that it can't pass for 0.
pub const smallest_error = 5e-324
