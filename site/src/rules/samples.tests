// The phrases, answers and slips that tests in several files use.
import ./phrase { Phrase }
import ./slip { Slip }

// BIG APE BIG APE HOO! It's the first phrase that she plays to anyone.
pub const two_apes = Phrase { figures: [:big_ape, :big_ape] }

// Her own times for it, at each speed.
pub const at_trot = [0, 640, 1280, 1920, 2560]
pub const at_walk = [0, 800, 1600, 2400, 3200]
pub const at_stroll = [0, 960, 1920, 2880, 3840]

// NAP shh NAP shh HOO! She plays it at 0 1280 2560.
pub const two_naps = Phrase { figures: [:nap, :nap] }

// CO CO NUT, NAP shh, HOO! She plays it at 0 320 640 1280 2560.
pub const coconut_nap = Phrase { figures: [:coconut, :nap] }

// CO CO NUT, NAP shh, FRUIT SA LAD, HOO! Its beats are at slots 0 1 2 4 8 10 11 12.
pub const lunch = Phrase { figures: [:coconut, :nap, :fruit_salad] }

pub const dropped_ape = Slip { fault: :dropped, figure: :big_ape, step: 2 }
pub const early_ape = Slip { fault: :early, figure: :big_ape, step: 2 }
pub const dropped_nap = Slip { fault: :dropped, figure: :nap, step: 0 }
pub const dropped_lar = Slip { fault: :dropped, figure: :caterpillar, step: 3 }
