// Lengths that mix fixed units, shares of an unknown container, limits and ranked stretch.

pub module
