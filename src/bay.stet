// One bay, and the rules for moving it from step to step. Other modules can't write its fields.
import bytes { Bytes }

// In the order of the sequence. The latch is closed in every step but `released`.
pub type Step = released | shield_detect | discharge | precharge | power_enable

pub type Bay { pub readonly step: Step }

pub Bay is Bytes

// Nothing is known about a new bay. It may hold a charged board, so it begins in discharge.
pub fn Bay.new() -> Bay { Bay { step: :discharge } }
