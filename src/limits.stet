// What the analyst counts as too much correction, and as too many aboard.
import ./trip { Allowance }

pub type CrowdedLoad = Int where it >= 1
pub data Limits { allowance: Allowance, crowded: CrowdedLoad }
