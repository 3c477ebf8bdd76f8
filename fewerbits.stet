// Stores lists of measurements as small integers, within an error limit that the caller chooses.

pub module
