// Lengths that mix fixed units, shares of an unknown container, limits and ranked stretch.

pub module

import ./ratio

pub type Ratio = ratio.Ratio
pub trait Amount = ratio.Amount
