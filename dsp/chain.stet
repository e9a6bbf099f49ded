// Joins the stages of a conversion: any number of halvings, and then one polyphase stage.

import ./bank { Bank }
import ./halving { stage_history }
import ./polyphase

pub data Route { halvings: halving.Count, bank: Bank }

// The history is the polyphase stage's line, followed by what the halvings remember.
pub fn Route.history_size(self) -> Size { polyphase.line_size(@bank) + @halvings * stage_history }
