// All that a glassmaker keeps with us, and that their rivals mustn't learn.
import json { Json }
import ./limits { Limits }
import ./prices { Prices }

pub data Terms { limits: Limits, prices: Prices }
pub Terms is Json
