// How much light a plate is given, as a percent of each face's corrected power.

pub type Exposure = Int where 50 <= it <= 150

pub const normal_exposure = 100
