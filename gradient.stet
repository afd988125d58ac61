// Fills runs of pixels with linear, radial and sweeping gradients, dithered where bands would show.

pub module
