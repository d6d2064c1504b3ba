// The state of the interface. There are no ports here, so the caller says what time it is.
import ./round { Round }

pub data App { round: Round }
