// What the two surveys have in common.

pub type Survey = own | partner
