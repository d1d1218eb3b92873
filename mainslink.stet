// A power-line link between a hub and its meters.

pub module
