// Works out how much of a resource, such as memory or floor space, some work could need at once.

pub module

import ./bounds
import ./profile

pub type Profile = profile.Profile
pub type Count = bounds.Count
pub type TooLarge = bounds.TooLarge
